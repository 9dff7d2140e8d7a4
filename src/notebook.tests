import ./cave { Tide }
import ./descent { Action }
import ./mystery
import ./samples { after, cells, no_clues, true_note, wanderings }

test "the cast list gives each gatherer's quirks" {
  expect cast_list([:agatha, :edgar]).lines() == [
    "  WHO     HEAD (wall)  FEET (floor)  SNACK (pool)",
    "  Agatha  braid        one boot      sandwich",
    "  Edgar   bobble hat   clogs         toffee",
  ]
}

test "the cast list gives the quirk that each gatherer leaves on each spot" {
  expect cells(cast_list(Gatherer.all))[1..]
    == Gatherer.all.map(who => ["{who.title}"] + Spot.all.map(spot => "{who.quirk(spot).label}"))
}

test "the chart shows the player, the water, the climbs and what's spoiled" {
  expect chart(after([Action.climb_down, :walk(1)] + List.filled(9, Action.wait))).lines() == [
    "  Level 1   Chapel (YOU) ---- Library",
    "            11 min            17 min",
    "              |                 |",
    "  Level 2   Pantry ---------- ~Ballroom~",
    "            5 min             flooded",
    "            pool spoiled",
  ]
}

test "the chart draws no climb where there is none" {
  var evidence = no_clues()
  evidence.cave.chambers[2].has_climb = false
  expect chart(Descent(evidence)).lines()[2] == "                                |"
}

// What a player can read off the chart about one chamber.
data Sketch {
  row: Int,
  place_in_row: Int,
  has_player: Bool,
  is_wavy: Bool,
  has_line_up: Bool,
  has_line_right: Bool,
  time: Text,
  remark: Text,
}

// Finds a chamber by its name, and reads what's above it, beside it and below it.
fn read_chart(drawn: Str, title: Str) -> Sketch {
  lines = drawn.lines()
  at = lines.find_where(line => line.contains(title)) else panic("the chart names every chamber")
  place_in_row = (lines[at].find_bytes(title) else 0) / column_width
  name = cell(lines, at, place_in_row)
  below_time = lines.get(at + 2) else ""
  Sketch {
    row: lines[at].words().get(1)?.to_int() else panic("a row begins with its level"),
    place_in_row,
    has_player: name.starts_with("{title} (YOU)"),
    is_wavy: name.starts_with("~{title}~"),
    has_line_up: cell(lines, at - 1, place_in_row) == "|",
    has_line_right: name.ends_with("-"),
    time: cell(lines, at + 1, place_in_row),
    remark: if below_time.contains("|") { "" } else { cell(lines, at + 2, place_in_row) },
  }
}

fn cell(lines: [Str], row: Int, place_in_row: Int) -> Text {
  start = 12 + place_in_row * column_width
  line = (lines.get(row) else "").pad_end(start + column_width)
  line[start..start + column_width].trim()
}

test "all through a trip, the chart shows the cave as it is" (tide: Tide, number: Int) {
  set_time_limit(120s)
  dealt = mystery.deal(tide, number)
  for descent in wanderings(dealt, number) {
    drawn = chart(descent)
    expect drawn.count("|") == dealt.cave.chambers.count(chamber => chamber.has_climb)
    for n, chamber in dealt.cave.chambers {
      left = dealt.cave.last_dry_minute(n) - descent.minute
      expect read_chart(drawn, chamber.room.title) == Sketch {
        row: chamber.level + 1,
        place_in_row: chamber.column,
        has_player: descent.whereabouts == :inside(n),
        is_wavy: left < 0,
        has_line_up: dealt.cave.neighbour(n, :up) is not none,
        has_line_right: chamber.column < tide.width - 1,
        time: if left < 0 { "flooded" } else { "{left} min" },
        remark: chamber.room.spoiled.map(spot => "{spot.name} spoiled") else "",
      }
    }
  }
}

test "the notes list what was found, lowest level first" {
  expect notes(no_clues()).contains("blank")
  descent = after([:climb_down, :walk(0), :search(:floor), :walk(3), :search(:pool)])
  expect notes(descent.evidence).lines() == [
    "  LEVEL 2   WALL          FLOOR             POOL",
    "  Pantry    not searched  not searched      spoiled",
    "  Ballroom  not searched  not searched      toffee + toffee",
    "  LEVEL 1   WALL          FLOOR             POOL",
    "  Chapel    not searched  not searched      not searched",
    "  Library   not searched  one boot + clogs  not searched",
  ]
}

test "all through a trip, the notes hold every clue found and nothing else" (
  tide: Tide,
  number: Int,
) {
  set_time_limit(120s)
  dealt = mystery.deal(tide, number)
  for descent in wanderings(dealt, number) {
    var rows = List<List<Text>>()
    for level in reverse 0..tide.levels {
      if not descent.evidence.clues.any(clue => clue.chamber / tide.width == level) { continue }
      rows.push(["LEVEL {level + 1}", "WALL", "FLOOR", "POOL"])
      for n in dealt.cave.row(level) {
        title = dealt.cave.chambers[n].room.title
        rows.push(["{title}"] + Spot.all.map(spot => true_note(dealt, descent, n, spot)))
      }
    }

    if not rows.is_empty() { expect cells(notes(descent.evidence)) == rows }
  }
}
