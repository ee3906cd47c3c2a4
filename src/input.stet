// Reads an input file by lines. It may be any size, so only the current line's fields are held.
import io
import ./fields { Problem, Rejection }
import ./line { Line }

const byte_order_mark = "\u{feff}"

// Reads the next line, and its LF or CRLF. `Reader.read_line` isn't used, since it holds the whole
// line.
fn next_line(edit reader: io.Reader, number: Int) -> Line? {
  if reader.fill(1) == 0 { return none }
  var line = Line(number)
  while reader.fill(2) > 0 {
    byte = reader.buffered()[0]
    reader.skip(1)
    if byte == '\n' {
      line.has_end = true
      break
    }

    if byte != '\r' or not reader.buffered().starts_with("\n") { line.add(byte) }
  }

  line
}

// Passes `add_line` each line that isn't blank or a comment. Reads standard input if there's no
// path.
pub fn read_lines(path: Path?, add_line: fn(Line) fails Problem) {
  var reader = io.reader_or_stdin(path), next_number = 1
  _ = reader.fill(byte_order_mark.size)
  if reader.buffered().starts_with(byte_order_mark) { reader.skip(byte_order_mark.size) }
  while next_line(edit reader, next_number) is some(line) {
    next_number += 1
    {
      // An editor may show what follows the CR as a line of its own.
      if line.has_cr_in_comment { fail Problem.malformed }
      if not line.fields.is_empty() { add_line(line) }
    } catch problem {
      // A file that can't be read to its end is reported as that, and not for a bad line.
      while reader.next() is not none {}
      fail Rejection { problem, line_number: line.number }
    }
  }
}
