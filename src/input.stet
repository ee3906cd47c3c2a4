// Reads an input file by lines, holding only one at a time, since a file may be any size.
import io
import ./fields { Problem, Rejection, split_fields }

// Returns the next line without its LF or CRLF. `Reader.read_line` isn't used, since it drops a
// byte-order mark, which the spec doesn't allow.
fn next_line(edit reader: io.Reader) -> List<u8>? {
  start = reader.position()
  var line = try reader.read_until('\n')
  has_line_feed = reader.position() - start > line.size
  if has_line_feed and line.ends_with("\r") { line.truncate(line.size - 1) }
  line
}

// Passes `add_line` the number and the fields of each line that isn't blank or a comment. Reads
// standard input if there's no path.
pub fn read_lines(path: Path?, add_line: fn(Int, [[u8]]) fails Problem) {
  var reader = io.reader_or_stdin(path), line_number = 0
  while next_line(edit reader) is some(line) {
    line_number += 1
    fields = split_fields(line)
    if fields.is_empty() { continue }
    add_line(line_number, fields) catch problem {
      // A file that can't be read to its end is reported as that, and not for a bad line.
      while reader.next() is not none {}
      fail Rejection { problem, line_number }
    }
  }
}
