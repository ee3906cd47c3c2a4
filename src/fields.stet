// What the input files share: the names and numbers in their fields, and the ways to be wrong.

const max_name_size = 32
const name_characters = ascii_set_where(c => c is 'a'..='z' | 'A'..='Z' | '0'..='9' | '_' | '-')

// The first four are looked for in this order within a line. `incomplete` and `unknown` can only be
// told once the whole file has been read.
pub type Problem = malformed | range | repeat | order | incomplete | unknown

// Why a file was refused, and the line at fault if there is one.
pub data Rejection { problem: Problem, line_number: Int? = none }

pub fn parse_name(field: [u8]) -> Text {
  if field.size > max_name_size or field.skip(0, name_characters) < field.size {
    fail Problem.malformed
  }

  field.utf8() else panic("a name is ASCII")
}

// A well-formed number of any size, as a whole count of the program's units. It's kept as digits,
// with no leading zeros, since a line's ranges are only checked once all its fields are well
// formed.
pub type Number { is_negative: Bool, digits: List<u8> }

fn is_whole(field: [u8]) -> Bool { not field.is_empty() and field.all(byte => byte.is_digit()) }

fn Number.of_digits(digits: [u8]) -> Number {
  Number { is_negative: false, digits: digits[digits.skip(0, "0")..] }
}

pub fn whole(field: [u8]) -> Number {
  if not is_whole(field) { fail Problem.malformed }
  Number.of_digits(field)
}

// Reads a decimal as a count of units of 10^-places.
fn decimal(field: [u8], places: Size) -> Number {
  require places >= 3

  (integer, after_point) = field.cut('.')
  fraction = after_point else "0".bytes
  if not is_whole(integer) or not is_whole(fraction) or fraction.size > 3 { fail Problem.malformed }
  Number.of_digits(concat([integer, fraction, "0".repeat(places - fraction.size)]))
}

pub fn thousandths(field: [u8]) -> Number { decimal(field, 3) }
pub fn millionths(field: [u8]) -> Number { decimal(field, 6) }

pub fn signed_millionths(field: [u8]) -> Number {
  magnitude = field.strip_prefix("-") else return millionths(field)
  Number { ..millionths(magnitude), is_negative: true }
}

pub fn Number.is_zero(self) -> Bool { @digits.is_empty() }

// Compares two numbers that have no sign, however long they are.
pub fn Number.exceeds(self, other: Number) -> Bool {
  require not @is_negative, not other.is_negative

  if @digits.size == other.digits.size {
    @digits > other.digits
  } else {
    @digits.size > other.digits.size
  }
}

// Fails if the number doesn't fit in an Int, which puts it past every limit.
pub fn Number.value(self) -> Int {
  if @is_zero() { return 0 }
  magnitude = @digits.to_int() else fail Problem.range
  if @is_negative { -magnitude } else { magnitude }
}

// Takes a ranged type's answer, as in `in_range(Level.of(n))`.
pub fn in_range<T>(take value: T?) -> T { value else fail Problem.range }
