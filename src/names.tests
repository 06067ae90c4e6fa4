import ./mistake { Mistake }
import ./parser { parse, problem_with }
import ./steps { Filter, Ticks }

// ---- What can be seen of a name

test "names that would look the same on the card, or scramble it, are refused" {
  expect problem_with("region e\u{301}te\u{301} soft 1 hard 1") == :repeated_name
  expect problem_with("region a{each("\u{7f}", "\u{9b}", "\u{202e}")} soft 1 hard 1")
    == :unsafe_name
}

test "a zero-width space isn't a name, and doesn't make a new one" {
  expect problem_with("region été\u{200b} soft 1 hard 1") == :repeated_name
  expect problem_with("region \u{200b} soft 1 hard 1") == :bad_region
}

test "no invisible character makes a name, or tells two apart, wherever it stands" {
  for code in 0..=0x10ffff {
    unseen = Char.of(u32(code)) else continue
    if not unicode.is_default_ignorable(unseen) { continue }
    for name in ["{unseen}été", "é{unseen}té", "été {unseen}", "{unseen}", "{unseen} {unseen}"] {
      expect problem_with("region {name} soft 1 hard 1") is not none
    }
  }
}

// These are written out, so that they don't depend on the code's idea of what's invisible.
table Unseen         | chars: Str {
  nothing            | ""
  zero_width_space   | "\u{200b}"
  soft_hyphen        | "\u{ad}"
  hangul_filler      | "\u{3164}"
  blank_braille_cell | "\u{2800}"
  object_placeholder | "\u{fffc}"
}

test "a name is judged by what can be seen of it, whatever is mixed in" (
  first: Unseen,
  rest: List<Unseen>,
) {
  (seen, problem) = each(
    (" ", Problem.bad_region),
    ("E\u{301}té", Problem.repeated_name),
    ("a soft 1", Problem.extra_exposure),
  )
  var name: Text = first.chars
  for at, letter in seen.char_list() {
    name.push_char(letter)
    if rest.get(at) is some(unseen) { name.add(unseen.chars) }
  }

  expect problem_with("region {name} soft 1 hard 1") == problem
  expect problem_with("region {name}\u{2801} soft 1 hard 1")
    == if problem == :extra_exposure { problem } else { none }
}

test "a name keeps the invisible characters that its script or its emoji needs" {
  name = each("نیم\u{200c}رخ", "sun ☀\u{fe0f}", "\u{2801}\u{2800}\u{2803}")
  expect parse("minimum 1\npause 1\nregion {name} soft 1 hard 1").regions[0].name == name
}

// ---- An exposure in a name, which is likely two lines that have run together

test "a name can't have a filter just before a word with a digit" {
  filter = each("soft", "hard")
  word = each("8s", "14.2s", "2nds", "+1", "-0.25", "+4/3", "+11", "1/2")
  expect problem_with("region a {filter} {word} soft 1 hard 2") == :extra_exposure
  expect problem_with("region hard 90° corner soft 1 hard 2") == :extra_exposure
}

test "a name may have a filter or a number in any other place" {
  for name in ["soft", "2 hard", "hard edge 2", "shadow region", "soft shadow", "window 2"] {
    expect problem_with("region {name} soft 1 hard 2") is none
  }

  filter = each("soft", "hard")
  expect problem_with("region 1950s {filter} {each("s", "edges")} soft 1 hard 2") is none
  expect problem_with("region +1 {filter} {each("-", "-focus", "+ edge")} soft 1 hard 2") is none
}

test "two regions on one line aren't taken for one with a long name" {
  expect problem_with("region face soft 100 hard 40 region sky soft 180 hard 40") == :extra_exposure
}

// What may be left between two lines that were joined by accident.
table Joint | chars: Str {
  nothing   | ""
  space     | " "
  tab       | "\t"
  comma     | ", "
}

test "lines that have run together are a mistake, so that no number is passed over" (
  first: (Ticks, Ticks),
  second: (Ticks, Ticks),
  joint: Joint,
) {
  lines = [
    "minimum 10",
    "pause 30",
    "background wall soft {first.0} hard {first.1}",
    "region sky soft {second.0} hard {second.1}",
    "region soft light 2 soft {second.1} hard {first.0}",
  ]
  for line in lines {
    for next in lines {
      expect parse("{line}{joint.chars}{next}") fails Mistake { line: 1, .. }
    }
  }
}

test "a region that gives a filter's ticks twice is a mistake" (ticks: Ticks, filter: Filter) {
  extra = "{filter.name} {ticks}"
  line = each(
    "region {extra} sky soft 1 hard 2",
    "region sky {extra} soft 1 hard 2",
    "region sky soft 1 {extra} hard 2",
    "region sky soft 1 hard 2 {extra}",
  )
  expect problem_with(line) is not none
}

// What may stand on either side of a digit, in a word that's well written or not.
const marks: List<Text> = ["", "7", "s", ",5s", ".", "+", "-", "/", "°", "O", "é", "٣", "\u{200b}"]

type Capitals = [Bool; 4]
type Digit = Int where 0 <= it <= 9

// A filter's name in any mix of capitals, and a word that may have a digit in it.
data Pair { filter: Filter, capitals: Capitals, before: u8, digit: Digit?, after: u8 }

fn Pair.words(self) -> Text {
  var text = ""
  for at, letter in @filter.name.bytes {
    text.push_char(Char(if @capitals[at] { letter.upper_ascii() } else { letter }))
  }

  middle = @digit.map(digit => "{digit}") else "x"
  "{text} {marks[@before % marks.size]}{middle}{marks[@after % marks.size]}"
}

test "a name is refused just when it has a filter before a digit, however they're written" (
  pairs: List<Pair>,
  joint: Joint,
) {
  name = "sky {pairs.map(pair => pair.words()).join(" ")}{joint.chars}region face"
  has_digit = pairs.any(pair => pair.words().bytes.any(c => c is '0'..='9'))
  expect problem_with("{each("region", "background")} {name} soft 10 hard 20")
    == if has_digit { Problem.extra_exposure } else { none }
}

test "an invisible character doesn't hide an exposure in a name" {
  name = each("so\u{ad}ft 180", "soft\u{200b} 180", "soft \u{200b} 180")
  expect problem_with("region sky {name} soft 10 hard 20") == :extra_exposure
}
