import system { FakeStdin }
import tasks

// Passes each line of `text` to `add_line`, as if it were read from a file.
pub fn read_text(text: Str, add_line: fn(Line) fails Problem) {
  with Stdin = FakeStdin.new(text) {
    read_lines(none, add_line) catch io.Error(e) { panic("a fake input can be read: {e}") }
  }
}

// Returns "ok", or the problem that `parse` fails with and its line.
pub fn problem_from<T>(parse: fn() -> T fails Rejection) -> Text {
  _ = parse() catch e {
    return if e.line_number is some(number) { "{e.problem.name} {number}" } else { e.problem.name }
  }

  "ok"
}

fn refuse_every_line() { read_lines(none, _ => fail Problem.malformed) }

test "a bad line is reported with its number" with Stdin = FakeStdin.new("# storm\nx\ny\n") {
  expect refuse_every_line() fails Rejection { problem: :malformed, line_number: 2 }
}

const mixed_line_ends = "\u{feff}a b\r\n\r\n#\r\nc\r\r\nd\re\nf\r"

test "lines are the same wherever a pipe pauses" with Stdin = FakeStdin.new("") {
  at = each(1..mixed_line_ends.size)
  Stdin.after(1s, mixed_line_ends.bytes[..at])
  Stdin.after(2s, mixed_line_ends.bytes[at..])
  var seen = ""
  read_lines(none, line => {
    seen.add("{line.number}:{line.fields.map(field => field.utf8_lossy()).join(",")} ")
  })

  expect seen == "1:a,b 4:c\r 5:d\re 6:f\r "
}

// Gives two lines, one at a time, and then can't be read.
shared type BrokenStdin { reads: Int = 0 }

BrokenStdin is Stdin {
  fn read(edit self, _max_bytes: Int) -> Stdin.read {
    @reads += 1
    if @reads <= 2 { :ok(['x', '\n']) } else { :failed(:denied) }
  }

  fn read_into(edit self, edit into: [u8]) -> Stdin.read_into {
    @reads += 1
    if @reads > 2 { return :failed(:denied) }
    into[0] = 'x'
    into[1] = '\n'
    :ok(2)
  }

  fn open_file(self) -> Stdin.open_file { :stream }
  fn stat_file(self) -> Stdin.stat_file { :stream }
}

test "a failure to read wins over a bad line before it" with Stdin = BrokenStdin {} {
  expect refuse_every_line() fails io.Error { .. }
}

test "a comment with a bare CR is malformed, even if it's larger than memory"
    with Stdin = FakeStdin.new("\n#{each("x", "\r#").repeat(500_000)}\r") {
  expect tasks.isolated(
    limits: tasks.Limits { memory: 300_000 },
    () => refuse_every_line(),
  ) fails Rejection { problem: :malformed, line_number: 2 }
}

test "a comment may be larger than memory"
    with Stdin = FakeStdin.new("#{"x".repeat(1_000_000)}\ny\n") {
  expect tasks.isolated(
    limits: tasks.Limits { memory: 300_000 },
    () => refuse_every_line(),
  ) fails Rejection { problem: :malformed, line_number: 2 }
}
