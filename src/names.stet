// What a region may be called. A name is judged by how it would look on the card.

import unicode
import ./mistake { Problem }

// Unicode doesn't call the blank Braille cell or an object's placeholder ignorable, but both can
// look blank.
fn is_invisible(c: Char) -> Bool {
  unicode.is_default_ignorable(c) or c is '\u{2800}' | '\u{fffc}'
}

// The name as it would look on the card, without characters such as a zero-width space.
fn visible_part(name: Str) -> Text {
  visible = unicode.split_where(name, is_invisible).join("")
  unicode.words(visible).join(" ")
}

// Whether a name seems to hold an exposure, even a miswritten one such as `Soft 1,5s`.
fn has_exposure(visible: Str) -> Bool {
  lower = visible.lower_ascii()
  words = unicode.words(lower)
  for at in 1..words.size {
    if words[at - 1] is "soft" | "hard" and words[at].bytes.any(c => c.is_digit()) { return true }
  }

  false
}

pub fn find_problem(name: Str) -> Problem? {
  visible = visible_part(name)

  // A name is all the rest of its line, so it would hide an exposure that's left over, or a whole
  // region.
  if has_exposure(visible) { return :extra_exposure }
  if name.chars.any(c => c.is_unsafe_to_print()) { return :unsafe_name }
  if visible.is_empty() { return :bad_region }
  none
}

// Two names clash if they have the same key.
pub fn key(name: Str) -> Text { unicode.name_key(visible_part(name)) }
