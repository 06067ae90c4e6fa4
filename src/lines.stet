// Splits a recipe file into lines of words.

import unicode
import ./mistake { Mistake, Problem }
import ./recipe { Written }

// A line that says something. `words` are those after its keyword.
pub data Line { number: Int, keyword: Str, words: List<Str> }

pub fn Line.mistake(self, problem: Problem) -> Mistake { Mistake { problem, line: @number } }

// Splits a `region` or `background` line into its name's words and its exposures.
pub fn Line.split_region(self) -> ([Str], Written) {
  if @words.size < 5 { fail @mistake(:bad_region) }
  ["soft", soft, "hard", hard] = @words.last_items(4) else fail @mistake(:bad_region)
  (@words[..@words.size - 4], Written { soft, hard })
}

// An editor may start a new line at any of these, though `Str.lines` doesn't. If one were missed, a
// comment would run on into the next line.
fn is_line_break(c: Char) -> Bool {
  c is '\r' | '\u{b}' | '\u{c}' | '\u{85}' | '\u{2028}' | '\u{2029}'
}

pub fn read_lines(text: Str) -> List<Line> {
  // `lines` also drops the byte-order mark that some editors begin a file with.
  all_lines = text.lines().flat_map(line => unicode.split_where(line, is_line_break))
  var lines = List<Line>()
  for index, line in all_lines {
    (content, _comment) = line.cut('#')
    words = unicode.words(content).list()
    keyword = words.first() else continue
    lines.push(Line { number: index + 1, keyword, words: copy words[1..] })
  }

  lines
}
