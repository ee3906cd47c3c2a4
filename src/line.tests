import ./fields { Number, signed_millionths, thousandths, whole }

fn split_fields(text: [u8]) -> List<List<u8>> {
  var line = Line(number: 1)
  for byte in text { line.add(byte) }
  line.fields
}

fn fields_of(line: Str) -> Text {
  split_fields(line).map(field => field.utf8_lossy()).join("|")
}

test "fields are split by runs of spaces and tabs, and by nothing else" {
  expect fields_of(" \tstage  0\t\t1 ") == "stage|0|1"
  expect fields_of("a\rb\u{c}c # d") == "a\rb\u{c}c|#|d"
}

test "no other byte splits fields" {
  byte = u8(each(0..256))
  expect split_fields(['a', byte, 'b']).size == if byte is ' ' | '\t' { 2 } else { 1 }
}

test "blank lines and comments have no fields" {
  expect split_fields(each("", " \t", "#", " \t# stage 0 0")).is_empty()
}

// The field as each kind of number, or none where it's malformed.
fn as_numbers(field: [u8]) -> (Number?, Number?, Number?) {
  (
    whole(field) catch _ { none },
    thousandths(field) catch _ { none },
    signed_millionths(field) catch _ { none },
  )
}

test "a long field is the same number as was written, or is still malformed" {
  field = each("", "-", "x", "1", ".")
    + "0".repeat(each(0, 992) + each(0, 27, 28, 29, 30, 31, 32, 33, 34, 70))
    + each("", "1", "10", "90".repeat(20))
    + each("", ".", ".0", ".01", ".000", ".001", ".0000", ".00000", ".0.0", "-0", "x00000", "x")
  if field.is_empty() { return }
  [kept] = split_fields(field) else panic("there's one field")
  expect as_numbers(kept) == as_numbers(field)

  // It could also be a name or a path.
  if field.size <= 1024 { expect kept == field.bytes } else { expect kept.size > 1024 }
}
