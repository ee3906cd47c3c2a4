// The stage table, which relates the pond's level to the volume that it holds (R2 to R4).
import ./units { Level, Volume }

part proofs/stages

pub data Stage { level: Level, volume: Volume }

pub fn Stage.is_above(self, other: Stage) -> Bool {
  @level > other.level and @volume > other.volume
}

pub data Stages { rows: List<Stage> }
  where rows.size >= 2,
    rows[0].volume == 0,
    every i in 1..rows.size { rows[i].is_above(rows[i - 1]) }

pub fn Stages.capacity(self) -> Volume { @rows[@rows.size - 1].volume }
pub fn Stages.lowest_level(self) -> Level { @rows[0].level }
pub fn Stages.highest_level(self) -> Level { @rows[@rows.size - 1].level }

// R3's formula, for a volume between two neighbouring rows.
pub spec fn level_between(below: Stage, above: Stage, volume: Int) -> Int {
  require below.volume < above.volume

  below.level
    + (above.level - below.level) * (volume - below.volume) / (above.volume - below.volume)
}

// The index of the first row, from `row` on, that holds `volume`, or else of the last row.
pub spec fn Stages.row_holding(self, volume: Int, row: Int) -> Int {
  require 1 <= row < @rows.size
  decreases @rows.size - row
  claim row <= result < @rows.size
  claim result == row or @rows[result - 1].volume < volume
  claim result == @rows.size - 1 or volume <= @rows[result].volume

  if row == @rows.size - 1 or volume <= @rows[row].volume {
    row
  } else {
    @row_holding(volume, row + 1)
  }
}

// The level at a volume, by R3.
pub spec fn Stages.exact_level(self, volume: Int) -> Int {
  row = @row_holding(volume, 1)
  level_between(@rows[row - 1], @rows[row], volume)
}

pub fn Stages.level_at(self, volume: Volume) -> Level {
  require volume <= @capacity()
  claim result == @exact_level(volume)

  row = 1 + @rows[1..].partition_point(stage => stage.volume < volume)
  proof rows_rise(self)
  below = @rows[row - 1]
  above = @rows[row]
  rise = i128(above.level - below.level) * (volume - below.volume) / (above.volume - below.volume)
  below.level + Int(rise)
}

// The starting function (R4). Returns the least volume whose level is at least `level`.
pub fn Stages.least_volume_reaching(self, level: Level) -> Volume {
  require @lowest_level() <= level <= @highest_level()

  // P5
  claim result <= @capacity() and @exact_level(result) >= level
  claim every volume in 0..result { @exact_level(volume) < level }
  claim never panics
  claim terminates

  var low: Volume = 0, high = @capacity()
  while low < high {
    invariant low <= high <= @capacity() and @exact_level(high) >= level
    invariant low == 0 or @exact_level(low - 1) < level

    middle = (low + high) / 2
    if @level_at(middle) >= level { high = middle } else { low = middle + 1 }
  }

  prove every volume in 0..low { @exact_level(volume) < level } by {
    level_rises(self, volume, low - 1)
  }

  low
}
