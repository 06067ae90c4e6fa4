import ./parser { parse }
import ./recipe { Recipe, Region }
import ./samples { region_of }
import ./steps { Ticks }

test "a byte-order mark, CR LF and no-break spaces change nothing" {
  expect parse("\u{feff}minimum\u{a0}10\r\npause\t30\r\nregion a soft 1 hard 2\r\n")
    == parse("minimum 10\npause 30\nregion a soft 1 hard 2")
}

test "blank lines and comments count toward a mistake's line, and only the first is reported" {
  expect parse("\n# notes\n \r\nsky\nminimum 0") fails Mistake { problem: :unknown_line, line: 4 }
}

test "a comment that ends with a lone CR doesn't swallow the next region" {
  text = "minimum 10\npause 30\nregion face soft 100 hard 40 # lighter\rregion sky soft 180 hard 40"
  expect parse(text).regions.map(region => region.name) == ["face", "sky"]
}

// All that Unicode says must end a line.
table Ending          | chars: Str {
  lf                  | "\n"
  cr_lf               | "\r\n"
  cr                  | "\r"
  vertical_tab        | "\u{b}"
  form_feed           | "\u{c}"
  next_line           | "\u{85}"
  line_separator      | "\u{2028}"
  paragraph_separator | "\u{2029}"
}

test "every line is read and counted, however each one ends" (
  drawn: List<(Ticks, Ticks, Bool, Ending)>,
) {
  if drawn.is_empty() { return }
  var text = "minimum 10\npause 30\n", regions = List<Region>()
  for at, (soft, hard, has_comment, ending) in drawn {
    text.add("region part {at} soft {soft} hard {hard}")
    if has_comment { text.add(" # déjà vu…") }
    text.add(ending.chars)
    regions.push(region_of("part {at}", soft, hard))
  }

  expect parse(text) == Recipe { minimum: 10, pause: 30, regions }
  expect parse(text + "sky") fails Mistake { problem: :unknown_line, line: drawn.size + 3 }
}
