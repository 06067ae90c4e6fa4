// Reads an exposure that's written in stops, such as `+1`, `-0.25` or `+4/3`.

import ./digits { is_digits }
import ./rounding { Stops }

pub fn is_signed(word: Str) -> Bool { word.starts_with("+") or word.starts_with("-") }

// The digits above and below the line, so `-0.25` has 025 and 100.
fn as_fraction(word: Str) -> (Text, Text)? {
  size = try (word.strip_prefix("+") else word.strip_prefix("-"))
  if is_digits(size) { return (size, "1") }
  if size.cut('/') is (above, some(below)) and is_digits(above) and is_digits(below) {
    return (above, below)
  }

  (whole, some(decimals)) = size.cut('.') else return none
  if not is_digits(whole) or not is_digits(decimals) or decimals.size > 2 { return none }
  ("{whole}{decimals}", if decimals.size == 1 { "10" } else { "100" })
}

// Whether the word is written as stops are, whatever the size of its numbers.
pub fn has_form(word: Str) -> Bool { as_fraction(word) is not none }

pub fn read(word: Str) -> Stops? {
  (above, below) = try as_fraction(word)
  denominator = try below.parse_digits_max(10, 100)
  if denominator == 0 { return none }
  size = try above.parse_digits_max(10, 10 * denominator)
  Stops { numerator: if word.starts_with("-") { -size } else { size }, denominator }
}
