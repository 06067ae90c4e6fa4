// Ticks, seconds and stops are all written with the digits 0 to 9.

pub fn is_digits(word: Str) -> Bool { not word.is_empty() and word.bytes.all(c => c.is_digit()) }
