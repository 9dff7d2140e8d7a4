// The pages that the player consults.
import ./cast { Gatherer, Spot }
import ./descent { Descent }
import ./evidence { Evidence }
import ./prose
import ./scene

pub fn cast_list(party: [Gatherer]) -> Text {
  var rows: List<List<Text>> = [["WHO", "HEAD (wall)", "FEET (floor)", "SNACK (pool)"]]
  for who in party {
    rows.push([who.title, who.head.label, who.feet.label, who.snack.label])
  }

  prose.indented_table(rows)
}

const column_width = 18

// Draws the cave from the side, with the time that each chamber has left.
pub fn chart(descent: Descent) -> Text {
  cave = descent.evidence.cave
  var lines = List<Text>()
  for level in 0..cave.level_count() {
    row = cave.row(level)
    if level > 0 {
      lines.push(chart_line("", row.map(n => if cave.chambers[n].has_climb { "  |" } else { "" })))
    }

    lines.push(chart_line("Level {level + 1}", row.map(n => chart_label(descent, n))))
    lines.push(chart_line("", row.map(n => scene.time_left(descent, n))))
    spoiled = row.map(n => cave.chambers[n].room.spoiled.map(spot => "{spot.name} spoiled") else "")
    if spoiled.any(cell => not cell.is_empty()) { lines.push(chart_line("", spoiled)) }
  }

  lines.join("\n")
}

fn chart_label(descent: Descent, chamber: Int) -> Text {
  cave = descent.evidence.cave
  title = cave.chambers[chamber].room.title
  label = if descent.whereabouts == :inside(chamber) {
    "{title} (YOU)"
  } else if descent.minutes_left(chamber) is none {
    "~{title}~"
  } else {
    "{title}"
  }

  if cave.neighbour(chamber, :right) is none { return label }
  "{label} ".pad_end(column_width - 1, '-')
}

fn chart_line(heading: Str, cells: [Text]) -> Text {
  "  {heading.pad_end(10)}{cells.map(cell => cell.pad_end(column_width)).join("")}".trim_end()
}

// Lists the marks on each level where any have been found, in the order that they're unravelled.
pub fn notes(evidence: Evidence) -> Text {
  if evidence.clues.is_empty() { return "Your notebook is blank. SEARCH something." }

  var rows = List<List<Text>>()
  for level in searched_levels(evidence) {
    rows.push(["LEVEL {level + 1}", "WALL", "FLOOR", "POOL"])
    for n in evidence.cave.row(level) {
      var row: List<Text> = [evidence.cave.chambers[n].room.title]
      for spot in Spot.all { row.push(scene.spot_state(evidence, n, spot)) }
      rows.push(row)
    }
  }

  prose.indented_table(rows)
}

// Returns the levels that have a clue, lowest first.
fn searched_levels(evidence: Evidence) -> List<Size> {
  Set.of(evidence.clues.map(clue => evidence.cave.chambers[clue.chamber].level))
    .keys()
    .sorted()
    .reversed()
}
