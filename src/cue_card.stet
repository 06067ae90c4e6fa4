// The sheet that tells the printer what to do at each step, and what light each region gets.

import unicode
import ./digits { is_digits }
import ./recipe { Recipe }
import ./rules { is_performable, total_light }
import ./seconds
import ./steps { Action, Exposure, Step }

// A tool is either the paddle that shades a region, or the card that lets light onto it.
type Tool { action: Action, region: Size }

// What's in the printer's hands.
type Held { left: Tool? = none, right: Tool? = none }

fn held_for(recipe: Recipe, exposure: Exposure) -> Held {
  left = exposure.hands.left.map(region => Tool { action: exposure.action, region })
  right = exposure.hands.right.map(region => Tool { action: exposure.action, region })
  if recipe.cards == 1 and exposure.action == :addition {
    // The step names the card under one hand, but it takes both.
    return Held { left: left else right, right: right else left }
  }

  Held { left, right }
}

fn use_cue(recipe: Recipe, held: Tool?) -> Text {
  tool = held else return ""
  name = recipe.regions[tool.region].name
  match tool.action {
    :base => "shade {name}"
    :addition => "add to {name}"
  }
}

fn change_cue(recipe: Recipe, held: Tool?, needed: Tool?) -> Text {
  tool = needed else return if held is none { "" } else { "put down" }
  if held == tool { return "keep" }
  name = recipe.regions[tool.region].name
  match tool.action {
    :base => "get paddle for {name}"
    :addition => "get card for {name}"
  }
}

fn exposure_cues(recipe: Recipe, exposure: Exposure) -> List<Text> {
  held = held_for(recipe, exposure)
  [
    exposure.action.name,
    exposure.filter.name,
    use_cue(recipe, held.left),
    use_cue(recipe, held.right),
  ]
}

// Says how to get from the last exposure to the next.
fn pause_cues(recipe: Recipe, last: Exposure?, next: Exposure) -> List<Text> {
  // Nobody is told to keep both hands full while they change the filter.
  claim result is [_, filter, left, right] and (filter == "" or left != "keep" or right != "keep")

  held = last.map(exposure => held_for(recipe, exposure)) else Held {}
  needed = held_for(recipe, next)
  changes_filter = last?.filter != next.filter

  // A hand that's empty, or that changes its tool, can change the filter on the way.
  keeps_both = held == needed and held.left is not none and held.right is not none
  [
    "pause",
    if changes_filter { "put in {next.filter.name}" } else { "" },
    change_cue(recipe, held.left, needed.left),
    if changes_filter and keeps_both {
      "put down, take back"
    } else {
      change_cue(recipe, held.right, needed.right)
    },
  ]
}

fn step_table(recipe: Recipe, steps: [Step]) -> Text {
  proved require is_performable(recipe, steps)
  claim never panics

  var rows: List<List<Text>> = [["Step", "Ticks", "Action", "Filter", "Left hand", "Right hand"]]
  if recipe.tick is not none { rows[0].insert(2, "Seconds") }
  var last: Exposure? = none
  for at, step in steps {
    var row: List<Text> = ["{at + 1}", "{step.ticks()}"]
    if recipe.tick is some(tick) { row.push(seconds.show(step.ticks(), tick)) }
    if step is :expose(exposure) {
      row += exposure_cues(recipe, exposure)
      last = exposure
    } else if steps.get(at + 1) is some(:expose(next)) {
      row += pause_cues(recipe, last, next)
    } else {
      row.push("pause")
    }

    rows.push(row)
  }

  number_columns = if recipe.tick is none { 2 } else { 3 }
  unicode.format_table(rows, List.filled(number_columns, unicode.Align.right))
}

// What was written is left off the card if it would all just repeat the ticks.
fn shows_written(recipe: Recipe) -> Bool {
  recipe.scale is not none
    or recipe.regions.any(
      region => not is_digits(region.written.soft) or not is_digits(region.written.hard)
    )
}

// What was written through each filter goes just before the ticks that it came to.
fn add_written(edit row: List<Text>, soft: Str, hard: Str) {
  row.insert(3, hard)
  row.insert(1, soft)
}

fn totals_table(recipe: Recipe, steps: [Step]) -> Text {
  var rows: List<List<Text>> = [
    ["Region", "Soft wanted", "Soft given", "Hard wanted", "Hard given"],
  ]
  has_written = shows_written(recipe)
  if has_written { add_written(edit rows[0], "Soft written", "Hard written") }
  for at, region in recipe.regions {
    soft = total_light(steps, at, :soft)
    hard = total_light(steps, at, :hard)
    var row: List<Text> = [region.name, "{region.soft}", "{soft}", "{region.hard}", "{hard}"]
    if has_written {
      add_written(edit row, region.written.soft, region.written.hard)
    }

    rows.push(row)
  }

  unicode.format_table(rows, [:left, :right, :right, :right, :right, :right, :right])
}

spec fn has_tool_on(step: Step, region: Int) -> Bool {
  step is :expose(exposure) and (exposure.hands.left == region or exposure.hands.right == region)
}

// Steps are numbered from 1, as on the card.
fn steps_with_tool_on(region: Size, steps: [Step]) -> List<Int> {
  claim every number: Int {
    result.has(number) == (1 <= number <= steps.size and has_tool_on(steps[number - 1], region))
  }

  claim every at in 1..result.size { result[at - 1] < result[at] }

  var numbers = List<Int>()
  for at, step in steps {
    if step is :expose(exposure) and exposure.hands.has(region) { numbers.push(at + 1) }
  }

  numbers
}

// Returns a whole line, or nothing.
fn warning(recipe: Recipe, steps: [Step]) -> Text {
  proved require is_performable(recipe, steps)
  claim (result != "")
    == (recipe.background is some(region) and any step in steps { has_tool_on(step, region) })

  background = recipe.background else return ""
  numbers = steps_with_tool_on(background, steps)
  if numbers.is_empty() { return "" }
  noun = if numbers.size == 1 { "step" } else { "steps" }
  listed = numbers.map(number => "{number}").join(", ")
  "Warning: tool on the background ({recipe.regions[background].name}) in {noun} {listed}\n"
}

fn title(recipe: Recipe, steps: [Step]) -> Text {
  length = steps.sum(step => Int(step.ticks()))
  var line = "Cue card: {steps.size.with_noun("step")}, {length.with_noun("tick")} in all"
  if recipe.tick is some(tick) { line.add(" ({seconds.show(length, tick)}s)") }
  if recipe.scale is some(percent) { line.add(", scaled to {percent}%") }
  line + "\n"
}

pub fn render(recipe: Recipe, steps: [Step]) -> Text {
  proved require is_performable(recipe, steps)

  // A total can only overflow with billions of steps.
  claim never panics except [prelude.Slice.sum, total_light]
  claim terminates

  heading = title(recipe, steps) + warning(recipe, steps)
  [heading, step_table(recipe, steps), totals_table(recipe, steps)].join("\n")
}
