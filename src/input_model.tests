// Generated input files: laid out in every way that the spec allows, and damaged as a user might.
import random { Rng }

// A file, as the fields of each line.
pub type Lines = List<List<Text>>

pub fn lines_of(text: Str) -> Lines { text.lines().map(line => line.words().map(word => "{word}")) }

fn one_of(edit rng: Rng, choices: [Str]) -> Text { "{choices[rng.below(choices.size)]}" }

// Writes the same number with more zeros in front, or fewer behind.
fn respelled(edit rng: Rng, field: Str) -> Text {
  sign = if field.starts_with("-") { "-" } else { "" }
  var digits = "{field[sign.size..]}"
  if digits.is_empty() or not digits[0].is_digit() { return field }
  if digits.has('.') {
    while digits.ends_with("0") and rng.below(4) > 0 { digits.truncate(digits.size - 1) }
    if digits.ends_with(".") { digits.truncate(digits.size - 1) }
  }

  "{sign}{one_of(edit rng, ["", "", "0", "0000000000000000000000000"])}{digits}"
}

pub fn respell_numbers(edit rng: Rng, edit lines: Lines) {
  for edit line in lines {
    for edit field in line { field = respelled(edit rng, field) }
  }
}

// Mixes the stage rows in among the other lines, and keeps the order within each.
pub fn interleaved(edit rng: Rng, lines: Lines) -> Lines {
  var mixed = lines.filter(line => line[0] == "stage"), at = 0
  for line in lines.filter(each => each[0] != "stage") {
    at += rng.below(mixed.size - at + 1)
    mixed.insert(at, line)
    at += 1
  }

  mixed
}

// Joins the fields with any blanks, line ends, comments and empty lines.
pub fn laid_out(edit rng: Rng, lines: Lines) -> Text {
  var text = ""
  for i, line in lines {
    while rng.below(4) == 0 {
      text.add(one_of(edit rng, ["\n", "\r\n", " \t\n", "#\n", "\t# stage 0 0\r\n", "#0 1\n"]))
    }

    text.add(one_of(edit rng, ["", "", " ", "\t "]))
    text.add(line.join(one_of(edit rng, [" ", "\t", "  \t "])))
    text.add(one_of(edit rng, ["", "", " ", " \t"]))
    if i < lines.size - 1 or rng.below(2) == 0 { text.add(one_of(edit rng, ["\n", "\r\n"])) }
  }

  text
}

// Fields that are wrong, or are at a limit or just past one, in at least one place on a line.
const odd_fields = """
  x é 1. .5 1.0000 +1 1e3 - --1 #  stage start weir orifice Weir o0 O0 a.b
  0 -0 -1 1 2 0.001 0.5 -0.001 5 5.001 1000 1000.001 -1000 -1000.001 10000 10000.001 604801
  1000000 1000000.001 100000000 100000001 100000000.001
  99999999999999999999999999 -99999999999999999999999999
  nnnnnnnnnnnnnnnnnnnnnnnnnnnnnnnn nnnnnnnnnnnnnnnnnnnnnnnnnnnnnnnnn
  """

// Makes one change, which may well leave the file valid.
pub fn damage(edit rng: Rng, edit lines: Lines) {
  if lines.is_empty() { return }
  (at, other) = (rng.below(lines.size), rng.below(lines.size))
  column = rng.below(lines[at].size)
  odd = odd_fields.words().list()
  match rng.below(12) {
    0 => _ = lines.remove(at)
    1 => lines.swap(at, other)
    2 | 3 => {
      line = copy lines[at]
      lines.insert(other, line)
    }
    4 => lines[at].push("1")
    5 => if lines[at].size > 1 { _ = lines[at].remove(column) }
    6 | 7 => if lines[other].get(column) is some(field) { lines[at][column] = "{field}" }
    8 => for edit field in lines[at][1..] {
      if rng.below(2) == 0 { field = one_of(edit rng, odd) }
    }
    else => lines[at][column] = one_of(edit rng, odd)
  }
}

// The parts of a valid file that the spec lets be any size.
pub type Filler = comment | skipped_lines | blanks | zeros

// Lays out a file with about `size` bytes of filler, at any place where that's allowed.
pub fn stretched(edit rng: Rng, take lines: Lines, filler: Filler, size: Size) -> Text {
  at = rng.below(lines.size)
  match filler {
    :comment => {
      comment = "#{one_of(edit rng, ["xx", "0 ", "11", "\t#"]).repeat(size / 2)}"
      lines.insert(at + rng.below(2), [comment])
    }
    :skipped_lines => lines.insert(at, [one_of(edit rng, ["\r\n", "#\n"]).repeat(size / 2)])
    :blanks => lines[at].insert(rng.below(lines[at].size + 1), " \t".repeat(size / 2))
    :zeros => {
      // A line ends with a number, and any other word is before its numbers.
      numbers = lines[at].count(field => not field[0].is_letter())
      edit field = lines[at][lines[at].size - 1 - rng.below(numbers)]
      field.insert(Int(field.starts_with("-")), "0".repeat(size))
    }
  }

  laid_out(edit rng, lines)
}
