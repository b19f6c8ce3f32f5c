// Writes a plan as text. Zones and classes are shown from 1.
import unicode
import ./field { Source }
import ./merging { Merge }
import ./plan { Plan }
import ./reasons
import ./soil { Nutrient }
import ./summaries { Summary, summarize }

pub fn render(plan: Plan, source: Source) -> Text {
  summaries = summarize(plan)
  labels = map_labels(summaries.size)
  var sections: List<Text> = [
    overview(plan, source, summaries.size),
    "Zone map\n" + zone_map(plan, summaries, labels),
    "Zones (area in cells, mean nutrients in mg/kg)\n" + zone_table(summaries, labels, source),
    "Merges\n" + merge_log(plan),
  ]

  if not plan.moves.is_empty() { sections.push("Moves\n" + move_log(plan)) }
  sections.join("\n")
}

fn cell_count(count: Int) -> Text { count.with_noun("cell", "cells") }

fn overview(plan: Plan, source: Source, zone_count: Size) -> Text {
  grid = plan.zoning.grid
  classes = Set.of(plan.class_of).size
  var text = "Field: {grid.width} x {grid.height}, {cell_count(grid.area)}\n"
  if source is :survey(sample_counts) {
    counts = Nutrient.all.map(nutrient => "{nutrient.name} {sample_counts.of(nutrient)}")
    text += "Measured cells: {counts.join(", ")}\n"
  }

  text += "Fertility classes: {classes} (class 1 is the poorest)\n"
  text += "Minimum zone area: {cell_count(plan.min_area)}"
  if grid.area < plan.min_area { text += " (the whole field is smaller, so it's one zone)" }
  text + "\nZones: {plan.zoning.cells_of.size} before merging, {zone_count} after\n"
}

const letters = "ABCDEFGHIJKLMNOPQRSTUVWXYZabcdefghijklmnopqrstuvwxyz"

// Returns `count` different labels, all of the shortest length that there are enough of.
fn map_labels(count: Size) -> List<Text> {
  var labels: List<Text> = [""]
  loop {
    labels = labels.flat_map(label => letters.bytes.map(letter => "{label}{Char(letter)}"))
    if labels.size >= count { break }
  }

  labels.truncate(count)
  labels
}

fn zone_map(plan: Plan, summaries: [Summary], labels: [Text]) -> Text {
  var position_of = Map<Size, Size>(), text = ""
  for position, summary in summaries { position_of[summary.zone] = position }
  grid = plan.zoning.grid
  outside = ".".repeat(labels[0].size)
  for row in 0..grid.height {
    var left: Size? = none
    for column in 0..grid.width {
      here = grid.cell_at(row, column).map(cell => plan.zoning.zone_of[cell])
      if column > 0 {
        text += if left is not none and here is not none and left != here { "|" } else { " " }
      }

      text += if here is some(zone) { labels[position_of[zone]][..] } else { outside[..] }
      left = here
    }

    text += "\n"
  }

  text
}

fn zone_table(summaries: [Summary], labels: [Text], source: Source) -> Text {
  var rows: List<List<Text>> = [
    ["Map", "Zone", "Area", "Class", "Nitrogen", "Phosphorus", "Potassium"],
  ]
  for position, summary in summaries {
    rows.push([
      labels[position],
      "{summary.zone + 1}",
      "{summary.area}",
      "{summary.main_class + 1}",
      source.level_text(summary.mean, :nitrogen) else "-",
      source.level_text(summary.mean, :phosphorus) else "-",
      source.level_text(summary.mean, :potassium) else "-",
    ])
  }

  unicode.format_table(rows, [:left, :right, :right, :right, :right, :right, :right])
}

fn merge_log(plan: Plan) -> Text {
  if plan.merges.is_empty() { return "None.\n" }

  var text = ""
  for index, merge in plan.merges {
    text += "{index + 1}. Zone {merge.zone + 1} ({cell_count(merge.area)}, under {plan.min_area})"
    text += " into zone {merge.chosen.neighbor + 1} (now {cell_count(merge.area + merge.chosen_area)})"
    text += ": {reason(merge)}\n"
  }

  text
}

// Says why the merge chose its neighbor over the others.
fn reason(merge: Merge) -> Text {
  edges = merge.chosen.length.with_noun("edge", "edges")
  match reasons.reason_for(merge) {
    :only_neighbor => "only neighbor, {edges}"
    :longest(next) =>
      "longest border, {edges} (next is zone {next.neighbor + 1} with {next.length})"
    :tied(losers) => {
      noun = if losers.size == 1 { "zone" } else { "zones" }
      numbers = losers.map(zone => "{zone + 1}").join(", ")
      "longest border, {edges} (tied with {noun} {numbers}; lowest number wins)"
    }
  }
}

fn move_log(plan: Plan) -> Text {
  var text = ""
  for index, moved in plan.moves {
    outcome = if moved.from == moved.into {
      "stays in zone {moved.into + 1}"
    } else {
      "from zone {moved.from + 1} into zone {moved.into + 1}"
    }

    text += "{index + 1}. Cell at {moved.place} {outcome}\n"
  }

  text
}
