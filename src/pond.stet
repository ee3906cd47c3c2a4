// A pond, and how one second's water divides into storage, outflow and spill (R8, R10 and R11).
import ./outlets { Outlet }
import ./search { Search }
import ./stages { Stages }
import ./units { Volume }

part proofs/pond

pub const max_outlets = 50

pub data Pond { stages: Stages, outlets: List<Outlet> }
  where outlets.size <= max_outlets,
    every outlet in outlets {
      stages.lowest_level() <= outlet.level < stages.highest_level()
    }

pub fn Pond.capacity(self) -> Volume { @stages.capacity() }

// Q(v), by R8.
pub spec fn Pond.exact_flow(self, volume: Int) -> Int {
  level = @stages.exact_level(volume)
  @outlets.sum(outlet => outlet.exact_flow(level))
}

// R10's test: the available water covers this storage, and a second of the flow that it drives.
pub spec fn Pond.can_store(self, volume: Int, available: Int) -> Bool {
  volume + @exact_flow(volume) <= available
}

// R10's new storage, found by trying every volume from `most` down.
pub spec fn Pond.greatest_storable(self, available: Int, most: Int) -> Int {
  require most >= 0
  claim 0 <= result <= most
  claim result == 0 or @can_store(result, available)
  claim every volume in result + 1..=most { not @can_store(volume, available) }

  if most == 0 or @can_store(most, available) {
    most
  } else {
    @greatest_storable(available, most - 1)
  }
}

// Returns the rated flow of all the outlets together, in mL/s, when the pond holds `volume`.
fn Pond.rated_flow(self, volume: Volume) -> Int {
  require volume <= @capacity()
  claim result == @exact_flow(volume)

  level = @stages.level_at(volume)
  @outlets.sum(outlet => outlet.rated_flow(level))
}

// Returns the greatest storage that the available water supports, looking first at `guess`.
fn Pond.settled_storage(self, available: Int, guess: Volume) -> Volume {
  require available >= 0
  claim result <= @capacity() and @can_store(result, available)
  claim result == @capacity() or not @can_store(result + 1, available)
  claim never panics
  claim terminates

  // An empty pond has no outflow, so any amount of water supports the first `low`.
  proof empty_pond_is_still(self)
  var low: Volume = 0, high: Volume = min(@capacity(), available), search = Search()
  var trial = max(min(guess, high), 1)
  while low < high {
    // The answer is from `low` to `high`: the water supports the one, and nothing above the other.
    invariant @can_store(low, available)
      and (high == @capacity() or not @can_store(high + 1, available))
    invariant low <= high <= @capacity()
    invariant low == high or low < trial <= high
    decreases high - low

    // Q never falls as the pond fills, so the answer lies between the trial and what its flow
    // leaves.
    remaining = available - @rated_flow(trial)
    if trial <= remaining {
      prove if remaining < high { not @can_store(remaining + 1, available) } by {
        total_flow_rises(self, trial, remaining + 1)
      }

      low = trial
      high = min(high, remaining)
    } else {
      prove if remaining > low { @can_store(remaining, available) } by {
        total_flow_rises(self, remaining, trial)
      }

      low = max(low, remaining)
      high = trial - 1
    }

    if low < high { trial = search.next(trial, trial - remaining, low + 1, high) }
  }

  low
}

// Where one second's water ends up, in mL.
pub data Settlement { storage: Volume, outflow: Int, spill: Int }

// The settling function. `available` is the storage before the second, plus the second's inflow.
// A `guess` near the new storage makes it quicker, and never changes the result.
pub fn Pond.settle(self, available: Int, guess: Volume = 0) -> Settlement {
  require available >= 0
  claim never panics
  claim terminates

  // P1
  claim result.storage >= 0 and result.outflow >= 0 and result.spill >= 0
  claim result.storage + result.outflow + result.spill == available

  // P2
  claim result.storage <= @capacity() and @can_store(result.storage, available)
  claim every volume in result.storage + 1..=@capacity() { not @can_store(volume, available) }
  claim result.storage == @greatest_storable(available, @capacity())

  // P3
  claim (result.spill > 0) == (available > @capacity() + @exact_flow(@capacity()))

  // P4, and what R11 says of a full pond.
  claim if result.storage < @capacity() {
    @exact_flow(result.storage) <= result.outflow <= @exact_flow(result.storage + 1)
  } else {
    result.outflow == @exact_flow(result.storage)
  }

  // Nothing goes over the bank while there's room, and nothing drains from below every outlet.
  claim if result.spill > 0 { result.storage == @capacity() }
  claim if result.outflow > 0 {
    level = @stages.exact_level(min(result.storage + 1, @capacity()))
    any outlet in @outlets { outlet.level < level }
  }

  storage = @settled_storage(available, guess)
  prove every volume in storage + 1..=@capacity() { not @can_store(volume, available) } by {
    total_flow_rises(self, storage + 1, volume)
  }

  leaving = available - storage
  prove 0 <= @exact_flow(storage) <= leaving
  outflow = if storage < @capacity() { leaving } else { @rated_flow(storage) }
  Settlement { storage, outflow, spill: leaving - outflow }
}
