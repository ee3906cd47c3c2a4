// Reads the POND file, a line at a time.
import ./fields {
  Problem, Rejection, in_range, millionths, parse_name, signed_millionths, thousandths, whole,
}
import ./line { Line }
import ./outlets { Outlet, Shape }
import ./pond { Pond, max_outlets }
import ./stages { Stage, Stages }
import ./units { Area, Coefficient, Length, Level, Volume }

const max_stage_rows = 1000

type PondEntry = stage(Stage) | outlet(Outlet) | start(Level)

// Each case reads all its fields before it checks a range, since `malformed` comes before `range`.
fn parse_entry(fields: [List<u8>]) -> PondEntry {
  match fields {
    ["stage", level_field, volume_field] => {
      level = signed_millionths(level_field)
      volume = millionths(volume_field)
      :stage(Stage {
        level: in_range(Level.of(level.value())),
        volume: in_range(Volume.of(volume.value())),
      })
    }
    [kind, name_field, level_field, size_field, coefficient_field]
        if kind == "orifice" or kind == "weir" => {
      name = parse_name(name_field)
      level = signed_millionths(level_field)
      size = if kind == "orifice" { whole(size_field) } else { thousandths(size_field) }
      coefficient = thousandths(coefficient_field)
      shape: Shape = if kind == "orifice" {
        :orifice(in_range(Area.of(size.value())))
      } else {
        :weir(in_range(Length.of(size.value())))
      }

      :outlet(Outlet {
        name,
        level: in_range(Level.of(level.value())),
        shape,
        coefficient: in_range(Coefficient.of(coefficient.value())),
      })
    }
    ["start", level_field] => :start(in_range(Level.of(signed_millionths(level_field).value())))
    else => fail Problem.malformed
  }
}

// A level that has to lie within the stages, which may come later in the file.
data Placement { line_number: Int, level: Level, may_be_highest: Bool }

fn Placement.is_within(self, stages: Stages) -> Bool {
  stages.lowest_level() <= @level < stages.highest_level()
    or (@may_be_highest and @level == stages.highest_level())
}

// The lines that have been read so far.
pub type PondFile {
  rows: List<Stage> = [],
  outlets: List<Outlet> = [],
  start_level: Level? = none,
  placements: List<Placement> = [],
}

pub fn PondFile.new() -> PondFile { PondFile {} }

// Takes a line that isn't blank or a comment.
pub fn PondFile.add_line(edit self, line: Line) {
  match parse_entry(line.fields) {
    :stage(stage) => {
      if @rows.size == max_stage_rows or (@rows.is_empty() and stage.volume != 0) {
        fail Problem.range
      }

      if @rows.last() is some(previous) and not stage.is_above(previous) { fail Problem.order }
      @rows.push(stage)
    }
    :outlet(outlet) => {
      if @outlets.size == max_outlets { fail Problem.range }
      if @outlets.any(other => other.name == outlet.name) { fail Problem.repeat }
      @placements.push(Placement {
        line_number: line.number,
        level: outlet.level,
        may_be_highest: false,
      })

      @outlets.push(outlet)
    }
    :start(level) => {
      if @start_level is not none { fail Problem.repeat }
      @placements.push(Placement { line_number: line.number, level, may_be_highest: true })
      @start_level = level
    }
  }
}

// Returns the pond, and the volume that it starts with.
pub fn PondFile.finish(self) -> (Pond, Volume) {
  claim if succeeds {
    result.0.stages.rows == @rows and result.0.outlets == @outlets
  }

  // R4
  claim if succeeds {
    (stages, start) = (result.0.stages, result.1)
    if @start_level is some(level) {
      stages.exact_level(start) >= level
        and every volume in 0..start { stages.exact_level(volume) < level }
    } else {
      start == 0
    }
  }

  if @rows.size < 2 { fail Rejection { problem: :incomplete } }
  stages = Stages { rows: @rows }
  if @placements.first_where(placement => not placement.is_within(stages)) is some(outside) {
    fail Rejection { problem: :range, line_number: outside.line_number }
  }

  start_storage = if @start_level is some(level) { stages.least_volume_reaching(level) } else { 0 }
  (Pond { stages, outlets: @outlets }, start_storage)
}
