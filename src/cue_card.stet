// The sheet that tells the printer what to do at each step, and what light each region gets.

import unicode { Align }
import ./digits { is_digits }
import ./recipe { Recipe, Region }
import ./rules { is_performable, total_light }
import ./seconds
import ./steps { Action, Exposure, Step }

// The columns of the card's two tables, from left to right.
table StepColumn | heading: Str | align: Align {
  number         | "Step"       | :right
  ticks          | "Ticks"      | :right
  seconds        | "Seconds"    | :right
  action         | "Action"     | :left
  filter         | "Filter"     | :left
  left_hand      | "Left hand"  | :left
  right_hand     | "Right hand" | :left
}

table TotalColumn | heading: Str   | align: Align {
  region          | "Region"       | :left
  soft_written    | "Soft written" | :right
  soft_wanted     | "Soft wanted"  | :right
  soft_given      | "Soft given"   | :right
  hard_written    | "Hard written" | :right
  hard_wanted     | "Hard wanted"  | :right
  hard_given      | "Hard given"   | :right
}

fn StepColumn.is_shown(self, recipe: Recipe) -> Bool { self != :seconds or recipe.tick is not none }

fn TotalColumn.is_shown(self, recipe: Recipe) -> Bool {
  self is not :soft_written | :hard_written or written_says_more(recipe)
}

// Whether the exposures as they were written would do more than repeat their ticks.
fn written_says_more(recipe: Recipe) -> Bool {
  recipe.scale is not none
    or recipe.regions.any(
      region => not is_digits(region.written.soft) or not is_digits(region.written.hard)
    )
}

// What a step tells the printer to do.
type Cues { action: Str, filter: Text = "", left: Text = "", right: Text = "" }

// A tool is either the paddle that shades a region, or the card that lets light onto it.
type Tool { action: Action, region: Size }

// What's in the printer's hands.
type Held { left: Tool? = none, right: Tool? = none }

fn held_for(recipe: Recipe, exposure: Exposure) -> Held {
  left = exposure.hands.left.map(region => Tool { action: exposure.action, region })
  right = exposure.hands.right.map(region => Tool { action: exposure.action, region })
  if recipe.cards == 1 and exposure.action == :addition {
    // The step names the card under one hand, but it takes both.
    return Held { left: left else right, right: right else left }
  }

  Held { left, right }
}

fn use_cue(recipe: Recipe, held: Tool?) -> Text {
  tool = held else return ""
  name = recipe.regions[tool.region].name
  match tool.action {
    :base => "shade {name}"
    :addition => "add to {name}"
  }
}

fn change_cue(recipe: Recipe, held: Tool?, needed: Tool?) -> Text {
  tool = needed else return if held is none { "" } else { "put down" }
  if held == tool { return "keep" }
  name = recipe.regions[tool.region].name
  match tool.action {
    :base => "get paddle for {name}"
    :addition => "get card for {name}"
  }
}

fn exposure_cues(recipe: Recipe, exposure: Exposure) -> Cues {
  held = held_for(recipe, exposure)
  Cues {
    action: exposure.action.name,
    filter: exposure.filter.name,
    left: use_cue(recipe, held.left),
    right: use_cue(recipe, held.right),
  }
}

// Says how to get from the last exposure to the next.
fn pause_cues(recipe: Recipe, last: Exposure?, next: Exposure) -> Cues {
  // Nobody is told to keep both hands full while they change the filter.
  claim result.filter == "" or result.left != "keep" or result.right != "keep"

  held = last.map(exposure => held_for(recipe, exposure)) else Held {}
  needed = held_for(recipe, next)
  changes_filter = last?.filter != next.filter

  // A hand that's empty, or that changes its tool, can change the filter on the way.
  keeps_both = held == needed and held.left is not none and held.right is not none
  Cues {
    action: "pause",
    filter: if changes_filter { "put in {next.filter.name}" } else { "" },
    left: change_cue(recipe, held.left, needed.left),
    right: if changes_filter and keeps_both {
      "put down, take back"
    } else {
      change_cue(recipe, held.right, needed.right)
    },
  }
}

fn StepColumn.cell(self, recipe: Recipe, number: Int, step: Step, cues: Cues) -> Text {
  match self {
    :number => "{number}"
    :ticks => "{step.ticks()}"
    :seconds => if recipe.tick is some(tick) { seconds.show(step.ticks(), tick) } else { "" }
    :action => cues.action
    :filter => cues.filter
    :left_hand => cues.left
    :right_hand => cues.right
  }
}

fn step_table(recipe: Recipe, steps: [Step]) -> Text {
  proved require is_performable(recipe, steps)
  claim never panics

  columns = StepColumn.all.filter(column => column.is_shown(recipe))
  var rows: List<List<Text>> = [columns.map(column => Text(column.heading))]
  var last: Exposure? = none
  for at, step in steps {
    cues = match (step, steps.get(at + 1)) {
      (:expose(exposure), _) => exposure_cues(recipe, exposure)
      (:pause(_), some(:expose(next))) => pause_cues(recipe, last, next)
      (:pause(_), _) => Cues { action: "pause" }
    }

    rows.push(columns.map(column => column.cell(recipe, at + 1, step, cues)))
    if step is :expose(exposure) { last = exposure }
  }

  unicode.format_table(rows, columns.map(column => column.align))
}

fn TotalColumn.cell(self, region: Region, soft_given: Int, hard_given: Int) -> Text {
  match self {
    :region => region.name
    :soft_written => region.written.soft
    :soft_wanted => "{region.soft}"
    :soft_given => "{soft_given}"
    :hard_written => region.written.hard
    :hard_wanted => "{region.hard}"
    :hard_given => "{hard_given}"
  }
}

fn totals_table(recipe: Recipe, steps: [Step]) -> Text {
  columns = TotalColumn.all.filter(column => column.is_shown(recipe))
  var rows: List<List<Text>> = [columns.map(column => Text(column.heading))]
  for at, region in recipe.regions {
    soft_given = total_light(steps, at, :soft)
    hard_given = total_light(steps, at, :hard)
    rows.push(columns.map(column => column.cell(region, soft_given, hard_given)))
  }

  unicode.format_table(rows, columns.map(column => column.align))
}

spec fn has_tool_on(step: Step, region: Int) -> Bool {
  step is :expose(exposure) and (exposure.hands.left == region or exposure.hands.right == region)
}

// Steps are numbered from 1, as on the card.
fn steps_with_tool_on(region: Size, steps: [Step]) -> List<Int> {
  claim every number: Int {
    result.has(number) == (1 <= number <= steps.size and has_tool_on(steps[number - 1], region))
  }

  claim every at in 1..result.size { result[at - 1] < result[at] }

  var numbers = List<Int>()
  for at, step in steps {
    if step is :expose(exposure) and exposure.hands.has(region) { numbers.push(at + 1) }
  }

  numbers
}

// Returns a whole line, or nothing.
fn warning(recipe: Recipe, steps: [Step]) -> Text {
  proved require is_performable(recipe, steps)
  claim (result != "")
    == (recipe.background is some(region) and any step in steps { has_tool_on(step, region) })

  background = recipe.background else return ""
  numbers = steps_with_tool_on(background, steps)
  if numbers.is_empty() { return "" }
  noun = if numbers.size == 1 { "step" } else { "steps" }
  listed = numbers.map(number => "{number}").join(", ")
  "Warning: tool on the background ({recipe.regions[background].name}) in {noun} {listed}\n"
}

fn title(recipe: Recipe, steps: [Step]) -> Text {
  length = steps.sum(step => Int(step.ticks()))
  var line = "Cue card: {steps.size.with_noun("step")}, {length.with_noun("tick")} in all"
  if recipe.tick is some(tick) { line.add(" ({seconds.show(length, tick)}s)") }
  if recipe.scale is some(percent) { line.add(", scaled to {percent}%") }
  line + "\n"
}

pub fn render(recipe: Recipe, steps: [Step]) -> Text {
  proved require is_performable(recipe, steps)

  // A total can only overflow with billions of steps.
  claim never panics except [prelude.Slice.sum, total_light]
  claim terminates

  heading = title(recipe, steps) + warning(recipe, steps)
  [heading, step_table(recipe, steps), totals_table(recipe, steps)].join("\n")
}
