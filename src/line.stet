// Splits a line into fields as its bytes arrive. A line may be larger than memory, so this drops
// whatever can't change its meaning.

// Only a number can be longer than this.
pub const max_path_size = 1024

// No valid line has this many fields, so a longer one needn't be split any further.
const too_many_fields = 6

// A number's point and decimals take at most this many bytes.
const max_fraction_size = 4

type Place = between_fields | in_field | past_fields | in_comment

// A blank line or a comment has no fields.
pub type Line {
  pub readonly number: Int,
  pub readonly fields: List<List<u8>> = [],
  pub readonly has_cr_in_comment: Bool = false,
  pub has_end: Bool = false,  // Only an input's last line may lack its LF.
  place: Place = :between_fields,
  is_all_zeros: Bool = false,  // of the last field, apart from its sign
}

pub fn Line.new(number: Int) -> Line { Line { number } }

// Takes the next byte, which isn't part of the line's end.
pub fn Line.add(edit self, byte: u8) {
  match @place {
    :past_fields => {}
    :in_comment => if byte == '\r' { @has_cr_in_comment = true }
    _ if byte is ' ' | '\t' => @place = :between_fields
    :between_fields => if @fields.is_empty() and byte == '#' {
      @place = :in_comment
    } else if @fields.size == too_many_fields {
      @place = :past_fields
    } else {
      @fields.push([byte])
      @place = :in_field
      @is_all_zeros = byte is '0' | '-'
    }
    :in_field => {
      @is_all_zeros = @is_all_zeros and byte == '0'
      edit field = @fields[@fields.size - 1]
      if not is_needless(field, is_leading_zero: @is_all_zeros) { field.push(byte) }
    }
  }
}

// Whether a field that begins like this means the same without its next byte. Significant digits
// are always needed, since times of any length are compared.
fn is_needless(field: [u8], is_leading_zero: Bool) -> Bool {
  if field.size <= max_path_size { return false }

  // A field this long can only be a number, which is all digits between its sign and its point.
  // This byte is too far in to be the sign, and too far from the end to be the point. It's kept, so
  // if it isn't a digit, the field stays malformed whatever is dropped after it.
  is_already_malformed = not field[field.size - 1 - max_fraction_size].is_digit()
  is_leading_zero or is_already_malformed
}
