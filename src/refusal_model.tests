// A model of which failure the files should get. It's written from SPEC.md and NOTES.md, and shares
// no code with the program. It leaves out the limits on how many lines of a kind there may be.

// The limits are in thousandths of the unit that the file uses.
table Kind    | has_sign: Bool | has_point: Bool | least: Int | most: Int {
  name        | false          | false           | 0          | 0
  level       | true           | true            | -1_000_000 | 10_000_000
  volume      | false          | true            | 0          | 100_000_000_000
  area        | false          | false           | 1000       | 100_000_000_000
  length      | false          | true            | 1          | 1_000_000
  coefficient | false          | true            | 1          | 5000
  time        | false          | false           | 0          | 0
  flow        | false          | true            | 0          | 1_000_000_000
  depth       | false          | true            | 0          | 1_000_000
  seconds     | false          | false           | 0          | 604_800_000
  percent     | false          | false           | 0          | 200_000
}

data Refused { word: Text, line: Int? = none }

fn is_digits(text: Str) -> Bool { text.size > 0 and text.bytes.all(c => '0' <= c <= '9') }

// Returns a number in thousandths, or 0 for a name, or none if the field is malformed.
fn value_of(field: Str, kind: Kind) -> i128? {
  if kind is :name {
    is_name =
      field.size <= 32 and field.bytes.all(c => c.is_letter() or c.is_digit() or "_-".has(c))
    return if is_name { 0 } else { none }
  }

  is_negative = kind.has_sign and field.starts_with("-")
  parts = field[Int(is_negative)..].split('.').list()
  fraction = if parts.size == 2 and kind.has_point { parts[1] } else { "" }
  if not parts.all(part => is_digits(part)) or fraction.size > 3 { return none }
  if parts.size > 1 and fraction == "" { return none }

  var value = i128(0)
  for digit in "{parts[0]}{fraction.pad_end(3, '0')}".bytes {
    value = value * 10 + Int(digit - '0')
  }

  if is_negative { -value } else { value }
}

fn values_of(fields: [Str], kinds: [Kind], line: Int) -> List<i128> {
  if fields.size != kinds.size { fail Refused { word: "malformed", line } }
  var values = List<i128>()
  for i, kind in kinds {
    value = value_of(fields[i], kind) else fail Refused { word: "malformed", line }
    values.push(value)
  }

  for i, kind in kinds {
    if kind is not :time and not (kind.least <= values[i] <= kind.most) {
      fail Refused { word: "range", line }
    }
  }

  values
}

const blanks = ascii_set(" \t")

// Each line that counts, with its number. A comment with a bare CR counts, and no file allows it.
fn numbered_lines(text: Str) -> List<(Int, List<Str>)> {
  var lines = List<(Int, List<Str>)>()
  pieces = text.trim_prefix("\u{feff}").split('\n').list()
  for i, piece in pieces {
    line = if i < pieces.size - 1 { piece.trim_suffix("\r") } else { piece }
    fields = line.split_in(blanks).filter(field => not field.is_empty())
    is_skipped = fields.is_empty() or (fields[0].starts_with("#") and not line.has('\r'))
    if not is_skipped { lines.push((i + 1, fields)) }
  }

  lines
}

fn check_pond(text: Str) {
  var stages = List<List<i128>>(), given = Set<Text>(), levels = List<(Int, Str, i128)>()
  for (line, fields) in numbered_lines(text) {
    word = fields[0]
    kinds: List<Kind> = match word {
      "stage" => [:level, :volume]
      "orifice" => [:name, :level, :area, :coefficient]
      "weir" => [:name, :level, :length, :coefficient]
      "start" => [:level]
      else => fail Refused { word: "malformed", line }
    }

    values = values_of(fields[1..], kinds, line)
    if word == "stage" {
      if stages.is_empty() and values[1] != 0 { fail Refused { word: "range", line } }
      if stages.any(earlier => earlier[0] >= values[0] or earlier[1] >= values[1]) {
        fail Refused { word: "order", line }
      }

      stages.push(values)
    } else {
      key = if word == "start" { "start" } else { "outlet {fields[1]}" }
      if given.has(key) { fail Refused { word: "repeat", line } }
      given.add(key)
      levels.push((line, word, values[if word == "start" { 0 } else { 1 }]))
    }
  }

  if stages.size < 2 { fail Refused { word: "incomplete" } }
  (lowest, highest) = (stages[0][0], stages[stages.size - 1][0])
  for (line, word, level) in levels {
    if level < lowest or level > highest or (level == highest and word != "start") {
      fail Refused { word: "range", line }
    }
  }
}

fn check_hydrograph(text: Str, tail: Int, percent: Int, is_in_check: Bool = false) {
  var times = List<i128>(), is_cut = false
  for (line, fields) in numbered_lines(text) {
    values = values_of(fields, [:time, :flow], line)
    time = values[0] / 1000
    if values[1] * (100 + percent) >= 100_000_000_050 { fail Refused { word: "range", line } }
    if times.is_empty() and time != 0 { fail Refused { word: "range", line } }
    if times.any(earlier => earlier >= time) { fail Refused { word: "order", line } }
    times.push(time)
    is_cut = values[1] > 0 and line > text.count("\n")
  }

  if times.size < 2 or (is_in_check and is_cut) { fail Refused { word: "incomplete" } }
  if times[times.size - 1] + tail > 604_800 { fail Refused { word: "range" } }
}

// The pond goes from -1 m to 1 m, and its one outlet is o0.
fn check_plan(text: Str) {
  var names = Set<Text>(), events = Set<Text>(), limits = List<(Int, List<Str>, i128)>()
  for (line, fields) in numbered_lines(text) {
    if fields[0] == "storm" {
      if fields.size is not 4 | 5 { fail Refused { word: "malformed", line } }
      percent = if fields.size == 4 { "0" } else { fields[4] }
      _ = values_of([fields[1], fields[2], percent], [:name, :name, :percent], line)
      if names.has(fields[1]) { fail Refused { word: "repeat", line } }
      names.add(fields[1])
      events.add(fields[2])
      continue
    }

    kinds: List<Kind> = match fields[0] {
      "release" => [:name, :flow]
      "freeboard" => [:name, :depth]
      "dry" => [:name, :name]
      "drain" => [:name, :level, :seconds]
      else => fail Refused { word: "malformed", line }
    }

    limits.push((line, fields, values_of(fields[1..], kinds, line)[1]))
  }

  if names.size == 0 or limits.size == 0 { fail Refused { word: "incomplete" } }
  for (line, fields, value) in limits {
    if not events.has(fields[1]) or (fields[0] == "dry" and fields[2] != "o0") {
      fail Refused { word: "unknown", line }
    }

    if fields[0] == "drain" and not (-1000 <= value <= 1000) {
      fail Refused { word: "range", line }
    }
  }

  for (line, fields) in numbered_lines(text) {
    if fields[0] == "storm" and limits.all(limit => limit.1[1] != fields[2]) {
      fail Refused { word: "unknown", line }
    }
  }
}

fn Refused.message(self, path: Str) -> Text {
  if @line is some(line) { "{@word}: {path}:{line}" } else { "{@word}: {path}" }
}

// Returns `WORD: DETAIL` for files named p.txt and h.txt, or none if they're valid.
pub fn first_failure(pond: Str, hydrograph: Str, tail: Int, percent: Int) -> Text? {
  check_pond(pond) catch e { return e.message("p.txt") }
  check_hydrograph(hydrograph, tail, percent) catch e { return e.message("h.txt") }
  none
}

// The same for a check in which only h.txt, the file of its one storm, may be wrong.
pub fn first_storm_failure(hydrograph: Str, percent: Int) -> Text? {
  check_hydrograph(hydrograph, 0, percent, is_in_check: true) catch e { return e.message("h.txt") }
  none
}

// The same for a plan named plan.txt, where the only storm's file is a valid h.txt.
pub fn first_plan_failure(plan: Str) -> Text? {
  check_plan(plan) catch e { return e.message("plan.txt") }
  for (_, fields) in numbered_lines(plan) {
    if fields[0] == "storm" and fields[3] != "h.txt" { return "missing: {fields[3]}" }
  }

  none
}
