// Reads the PLAN file, a line at a time.
import system
import ./fields {
  Problem, Rejection, in_range, millionths, parse_name, signed_millionths, thousandths, whole,
}
import ./line { Line, max_path_size }
import ./plan { Limit, Plan, PlannedStorm, Requirement }
import ./pond { Pond }
import ./units { Depth, Flow, Level, Percent, Seconds }

const max_storms = 100
const max_limits = 100

// A requirement whose outlet hasn't been looked up yet.
type UnresolvedRequirement = release(Flow) | freeboard(Depth) | dry(Text) | drain(Level, Seconds)

type PlanEntry = storm(PlannedStorm) | limit(event: Text, UnresolvedRequirement)

// Takes the fields after a storm's PATH.
fn parse_allowance(fields: [List<u8>]) -> Percent {
  match fields {
    [] => 0
    [percent] => in_range(Percent.of(whole(percent).value()))
    else => fail Problem.malformed
  }
}

// Each case reads all its fields before it checks a range, since `malformed` comes before `range`.
fn parse_entry(fields: [List<u8>]) -> PlanEntry {
  match fields {
    ["storm", name, event, path, ..] if path.size <= max_path_size => :storm(PlannedStorm {
      name: parse_name(name),
      event: parse_name(event),
      path: system.decode_file_name(path),
      allowance: parse_allowance(fields[4..]),
    })
    ["release", event, flow] =>
      :limit(parse_name(event), :release(in_range(Flow.of(thousandths(flow).value()))))
    ["freeboard", event, depth] =>
      :limit(parse_name(event), :freeboard(in_range(Depth.of(millionths(depth).value()))))
    ["dry", event, outlet] => :limit(parse_name(event), :dry(parse_name(outlet)))
    ["drain", event_field, level_field, seconds_field] => {
      event = parse_name(event_field)
      level = signed_millionths(level_field)
      seconds = whole(seconds_field)
      :limit(
        event,
        :drain(in_range(Level.of(level.value())), in_range(Seconds.of(seconds.value()))),
      )
    }
    else => fail Problem.malformed
  }
}

// A limit that has yet to be checked against the pond, and the storms that may come later.
data LimitLine { line_number: Int, event: Text, requirement: UnresolvedRequirement }

// The limit is the one on this line, and any outlet is the pond's of that name.
spec fn LimitLine.gives(self, limit: Limit, pond: Pond) -> Bool {
  limit.event == @event and match @requirement {
    :release(flow) => limit.requirement == :release(flow)
    :freeboard(depth) => limit.requirement == :freeboard(depth)
    :dry(name) =>
      limit.requirement is :dry(outlet) and outlet.name == name and pond.outlets.has(outlet)
    :drain(level, seconds) => limit.requirement == :drain(level, seconds)
  }
}

fn LimitLine.resolve(self, storms: [PlannedStorm], pond: Pond) -> Limit {
  if not storms.any(storm => storm.event == @event) { fail Problem.unknown }
  requirement: Requirement = match @requirement {
    :release(flow) => :release(flow)
    :freeboard(depth) => :freeboard(depth)
    :dry(name) => {
      outlet = pond.outlets.first_where(each => each.name == name) else fail Problem.unknown
      :dry(outlet)
    }
    :drain(level, seconds) => {
      if level < pond.stages.lowest_level() or level > pond.stages.highest_level() {
        fail Problem.range
      }

      :drain(level, seconds)
    }
  }

  Limit { event: @event, requirement }
}

// A storm whose limits may come later.
data StormLine { line_number: Int, storm: PlannedStorm }

// The lines that have been read so far.
pub type PlanFile { storms: List<StormLine> = [], limits: List<LimitLine> = [] }

pub fn PlanFile.new() -> PlanFile { PlanFile {} }

// Takes a line that isn't blank or a comment.
pub fn PlanFile.add_line(edit self, line: Line) {
  match parse_entry(line.fields) {
    :storm(storm) => {
      if @storms.size == max_storms { fail Problem.range }
      if @storms.any(other => other.storm.name == storm.name) { fail Problem.repeat }
      @storms.push(StormLine { line_number: line.number, storm })
    }
    :limit(event, requirement) => {
      if @limits.size == max_limits { fail Problem.range }
      @limits.push(LimitLine { line_number: line.number, event, requirement })
    }
  }
}

pub fn PlanFile.finish(self, pond: Pond) -> Plan {
  // No storm or limit is lost or changed.
  claim if succeeds {
    result.storms == @storms.map(line => line.storm)
      and result.limits.size == @limits.size
      and every i, line in @limits { line.gives(result.limits[i], pond) }
  }

  if @storms.is_empty() or @limits.is_empty() { fail Rejection { problem: :incomplete } }
  storms = @storms.map(line => line.storm)
  var limits = List<Limit>()
  for line in @limits {
    limit = line.resolve(storms, pond) catch problem {
      fail Rejection { problem, line_number: line.line_number }
    }

    limits.push(limit)
  }

  for line in @storms {
    if not limits.any(limit => limit.event == line.storm.event) {
      fail Rejection { problem: :unknown, line_number: line.line_number }
    }
  }

  Plan { storms, limits }
}
