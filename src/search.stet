// Proposes the volumes that settling tries. A poor proposal costs time but can't change the answer,
// so this is free to use floats.
import ./units { Volume }

// Where Q has steps or sharp bends, secants can stall, so after this many the search just bisects.
const max_secants = 8

// A volume that was tried, and how much more water it needed than was available.
data Trial { volume: F64, excess: F64 }

pub type Search { last: Trial? = none, secants: Size = 0 }

pub fn Search.new() -> Search { Search {} }

// Takes the volume that was just tried and its excess, v + Q(v) - a. Returns an estimate of where
// the excess is 0, which is from `low` to `high`.
pub fn Search.next(edit self, volume: Volume, excess: Int, low: Volume, high: Volume) -> Volume {
  require low <= high
  claim low <= result <= high

  if @secants == max_secants { return (low + high) / 2 }
  trial = Trial { volume: F64(volume), excess: F64(excess) }

  // With only one trial, suppose that Q is flat, as it nearly is in a real pond.
  slope = if @last is some(last) {
    (trial.excess - last.excess) / (trial.volume - last.volume)
  } else {
    1.0
  }

  @last = trial
  @secants += 1
  (trial.volume - trial.excess / slope).floor().to_int_clamped(low, high)
}

test "a straight line's zero is found from two trials" {
  var search = Search()
  expect search.next(1000, 1500, 0, 999) == 0
  expect search.next(0, -1500, 1, 999) == 500
}

test "a search that stalls falls back on bisection" {
  var search = Search()
  for volume in 0..max_secants { expect search.next(volume, volume - 9, 10, 90) == 10 }
  expect search.next(8, -1, 10, 90) == 50
}
