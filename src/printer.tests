// A printer who has only the cue card, and does just what its words say. It calls none of the code.
import decimal
import ./steps { Exposure, Filter, Hands, Step, Ticks }

type Tool = paddle(Text) | card(Text)

pub data Performance {
  steps: List<Step>,        // what the printer did
  paper: List<(Int, Int)>,  // the soft and hard light that fell on each region
}

// What the card should show, beyond the ticks and a tool for each hand.
pub data Extras {
  has_large_card: Bool = false,         // a card is held in both hands
  tick: (Int, decimal.Places)? = none,  // 0.02s is (2, 2)
  scale: Int? = none,
  written: List<(Text, Text)> = [],
}

fn Extras.seconds(self, ticks: Int) -> Text? {
  @tick.map(((units, places)) => decimal.text(i128(ticks) * units, places))
}

type Printer {
  names: List<Text>,
  has_large_card: Bool,
  filter: Filter? = none,
  left: Tool? = none,
  right: Tool? = none,
  done: Performance,
}

// Every cue has to be understood, and none may ask for what's already so.
fn change_tool(edit hand: Tool?, cue: Str) {
  if cue == "" {
    expect hand is none
  } else if cue is "keep" | "put down, take back" {
    expect hand is not none
  } else if cue == "put down" {
    expect hand is not none
    hand = none
  } else {
    tool: Tool = if cue.strip_prefix("get paddle for ") is some(name) {
      :paddle(name)
    } else {
      :card(cue.strip_prefix("get card for ") else panic("unknown cue: {cue}"))
    }

    expect hand != tool
    hand = tool
  }
}

fn Printer.pause(edit self, ticks: Ticks, filter_cue: Str, left_cue: Str, right_cue: Str) {
  if filter_cue != "" {
    name = filter_cue.strip_prefix("put in ") else panic("unknown cue: {filter_cue}")
    expect @filter?.name != name
    @filter = Filter.from_name(name)
  }

  // The filter takes a hand. A tool is only put down for it if no hand would be free otherwise, and
  // then it's the right hand's.
  expect not (filter_cue != "" and left_cue == "keep" and right_cue == "keep")
  expect left_cue != "put down, take back"
  if right_cue == "put down, take back" { expect filter_cue != "" and left_cue == "keep" }

  change_tool(edit @left, left_cue)
  change_tool(edit @right, right_cue)
  @done.steps.push(:pause(ticks))
}

// Returns the region that the hand's tool is for. The lamp is on, so it's too late to fetch
// another.
fn Printer.use_tool(self, hand: Tool?, action: Str, cue: Str) -> Size? {
  match hand {
    none => {
      expect cue == ""
      none
    }
    some(:paddle(name)) => {
      expect action == "base" and cue == "shade {name}"
      @names.find(name)
    }
    some(:card(name)) => {
      expect action == "addition" and cue == "add to {name}"
      @names.find(name)
    }
  }
}

// The light follows from what the pauses left in the enlarger and the hands, and not from this row.
fn Printer.expose(edit self, ticks: Ticks, action: Str, cues: [Text]) {
  filter = @filter else panic("no filter was put in")
  expect cues[0] == filter.name
  left = @use_tool(@left, action, cues[1])
  right = @use_tool(@right, action, cues[2])

  held = [@left, @right].filter_map(hand => hand)
  has_card = held.any(tool => tool is :card(_))
  expect action == if has_card { "addition" } else { "base" }
  for at, name in @names {
    is_lit = if has_card { held.has(:card(name)) } else { not held.has(:paddle(name)) }
    if is_lit and filter == :soft { @done.paper[at].0 += ticks }
    if is_lit and filter == :hard { @done.paper[at].1 += ticks }
  }

  is_two_handed = has_card and @has_large_card
  if is_two_handed { expect @left == @right }
  hands = if is_two_handed { Hands { left } } else { Hands { left, right } }
  exposure = Exposure { filter, action: if has_card { :addition } else { :base }, hands, ticks }
  @done.steps.push(:expose(exposure))
}

// A cell may be blank, so it's found by the heading that it's under, as the eye would find it.
fn cells(headings: Str, line: Str) -> List<Text> {
  starts = ["Step", "Action", "Filter", "Left hand", "Right hand"].map(
    heading => headings.find_bytes(heading) else panic("there's no {heading} column")
  )

  var found = List.filled(starts.size, Text(""))
  for column, letter in line.char_list() {
    found[starts.count(start => start <= column) - 1].push_char(letter)
  }

  found.map(cell => Text(cell.trim()))
}

// The lines that should have warned of what was done to the background.
fn Printer.warnings(self, background: Size?) -> List<Text> {
  region = background else return []
  var numbers = List<Text>()
  for at, step in @done.steps {
    if step is :expose(Exposure { hands, .. }) and (hands.left == region or hands.right == region) {
      numbers.push("{at + 1}")
    }
  }

  if numbers.is_empty() { return [] }
  place = if numbers is [number] { "step {number}" } else { "steps {numbers.join(", ")}" }
  ["Warning: tool on the background ({@names[region]}) in {place}"]
}

// A large card may be saved under either hand, and `act_out` notes it under the left. This does the
// same to saved steps, so that the two can be compared.
pub fn as_noted(steps: [Step], has_large_card: Bool) -> List<Step> {
  steps.map(step => match step {
    :expose(lit) if has_large_card and lit.action == :addition and lit.hands.left is none =>
      Step.expose(Exposure { ..lit, hands: Hands { left: lit.hands.right } })
    else => step
  })
}

// Also expects the card's title, warning and totals to agree with what was done. `wanted` is each
// region's soft and hard ticks in the recipe.
pub fn act_out(
  card: Str,
  names: [Text],
  wanted: [(Int, Int)],
  background: Size? = none,
  extras: Extras = Extras {},
) -> Performance {
  [heading, step_table, totals_table] = card.split_text("\n\n").list() else {
    panic("a card has a title and two tables")
  }

  done = Performance { steps: [], paper: List.filled(names.size, (0, 0)) }
  var printer = Printer { names, has_large_card: extras.has_large_card, done }, length = 0
  rows = step_table.lines()
  for at, line in rows[1..] {
    row = cells(rows[0], line)
    numbers = row[0].words().list()
    [number, digits, ..] = numbers else panic("a row begins with two numbers")
    expect number == "{at + 1}"
    ticks = Ticks(digits.to_int() else panic("ticks are a number"))
    expect numbers[2..].join(" ") == (extras.seconds(ticks) else "")
    length += ticks
    if row[1] == "pause" {
      printer.pause(ticks, row[2], row[3], row[4])
    } else {
      printer.expose(ticks, row[1], row[2..])
    }
  }

  step_count = rows.size - 1
  var title = "Cue card: {step_count.with_noun("step")}, {length.with_noun("tick")} in all"
  if extras.seconds(length) is some(time) { title.add(" ({time}s)") }
  if extras.scale is some(percent) { title.add(", scaled to {percent}%") }
  expect heading == ([title] + printer.warnings(background)).join("\n")
  totals = totals_table.lines()[1..].map(line => line.words().list().join(" "))
  expect totals == List.filled_by(names.size, at => {
    (soft, hard) = printer.done.paper[at]
    if extras.written.is_empty() {
      "{names[at]} {wanted[at].0} {soft} {wanted[at].1} {hard}"
    } else {
      (soft_written, hard_written) = extras.written[at]
      "{names[at]} {soft_written} {wanted[at].0} {soft} {hard_written} {wanted[at].1} {hard}"
    }
  })

  printer.done
}
