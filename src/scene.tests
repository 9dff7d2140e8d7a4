import ./cave { Tide }
import ./descent { Action }
import ./mystery
import ./samples { cells, no_clues, small_evening, true_note, wanderings }

// Returns the report of the last action, and the status after it.
fn told(actions: [Action]) -> (Text, Text) {
  var descent = Descent(no_clues()), paragraphs = List<Text>()
  for action in actions {
    since = descent.minute
    outcome = descent.act(action, small_evening())
    paragraphs = report(descent, outcome, since)
  }

  (paragraphs.join("\n"), status(descent))
}

fn after_waiting(count: Size, last: Action) -> (Text, Text) {
  told([Action.climb_down] + List.filled(count, Action.wait) + [last])
}

test "a chamber shows its spots and its ways out" {
  (text, line) = told([:climb_down, :walk(2), :search(:wall), :walk(3), :walk(2)])
  expect text.lines()[0].starts_with("THE PANTRY, level 2. A round seal")
  expect text.lines()[1..] == [
    "  wall   braid + braid",
    "  floor  not searched",
    "  pool   spoiled",
    "  up     to the Chapel (17 min)",
    "  right  to the Ballroom (5 min)",
  ]
  expect line == "[The Pantry has 11 minutes left.]"
}

test "a search describes both marks, and notes them plainly" {
  expect told([:climb_down, :walk(0), :search(:floor)]).0
    == "You get down on the floor, faster than you meant to, and find a long skid made by one boot. "
      + "Beside that: two clog tracks that part company.\n  Noted: one boot + clogs"
}

test "every trace names its own quirk and no other" {
  quirk = each(Quirk.all)
  for trace_text in traces(quirk) {
    named = Quirk.all.filter(
      other => trace_text.contains(other.label.trim_suffix("s").trim_suffix(" hat"))
    )
    expect named == [quirk]
  }
}

test "the player is warned when a search would take too long" {
  expect after_waiting(7, :wait).1
    == "[The Ballroom has 2 minutes left. Ankle deep. Time for one search.]"
  expect after_waiting(8, :wait).1
    == "[The Ballroom has 1 minute left. Knee deep. No time to search: move!]"
}

test "in the last dry chamber, the player is told to name someone, and not to move" {
  (_, line) = told([Action.climb_down, :walk(0)] + List.filled(26, Action.wait))
  expect line == "[The Library has 1 minute left. Cut off! No time to search: NAME someone.]"
}

test "a flood is reported when it happens" {
  expect not after_waiting(9, :walk(0)).0.contains("the sea takes")
  expect after_waiting(10, :walk(0)).0.contains("the sea takes the Ballroom.")
  expect after_waiting(10, :wait).0.contains("a boathook finds your hood")
}

test "a search describes the marks of its own clue, in whichever chamber" {
  one = each(Quirk.all)
  marks = Marks(one, each(Quirk.all.filter(quirk => quirk.spot == one.spot)))
  for chamber in 0..15 {
    reply = report(Descent(no_clues()), :found(Clue { chamber, spot: one.spot, marks }), 0)
    (first, some(second)) = reply[0].cut_text("Beside that") else panic("there are two marks")
    expect first.contains(one.spot.name)
    expect traces(marks.first).any(wording => first.contains(wording))
    expect traces(marks.second).any(wording => second.contains(wording))
    expect reply[1..] == ["  Noted: {marks.first.label} + {marks.second.label}"]
  }
}

test "all through a trip, a look and the status show things as they are" (tide: Tide, number: Int) {
  set_time_limit(120s)
  dealt = mystery.deal(tide, number)
  cave = dealt.cave
  for descent in wanderings(dealt, number) {
    :inside(here) = descent.whereabouts else continue
    room = cave.chambers[here].room
    var rows = Spot.all.map(spot => "{spot.name} {true_note(dealt, descent, here, spot)}")
    for way in Direction.all {
      there = cave.neighbour(here, way) else continue
      spare = cave.last_dry_minute(there) - descent.minute
      time = if spare < 0 { "flooded" } else { "{spare} min" }
      rows.push("{way.name} to the {cave.chambers[there].room.title} ({time})")
    }

    seen = look(descent)
    expect seen[0].starts_with("THE {room.title.upper_ascii()}, level {here / tide.width + 1}.")
    expect cells(seen[1]).map(row => row.join(" ")) == rows

    left = cave.last_dry_minute(here) - descent.minute
    line = status(descent)
    expect line.starts_with("[The {room.title} has {left} minute")
    expect line.contains("No time to search") == (left < 2)
    expect line.contains("Time for one search") == (left is 2 | 3)
  }
}

test "the last warning says to move just if some move would be allowed" (tide: Tide, number: Int) {
  set_time_limit(120s)
  dealt = mystery.deal(tide, number)
  for chamber in dealt.cave.numbers() {
    var descent = Descent(dealt.briefing())
    for action in [Action.climb_down, :walk(chamber)] { _ = descent.act(action, dealt.evening) }
    while descent.whereabouts is :inside(_) {
      line = status(descent)
      if line.contains("No time to search") {
        can_move = dealt.cave.numbers().any(there => {
          var runner = copy descent
          runner.act(:walk(there), dealt.evening) is :arrived
        })

        expect line.contains("move!") == can_move
        expect line.contains("NAME someone") == not can_move
      }

      _ = descent.act(:wait, dealt.evening)
    }
  }
}

test "all through a trip, each flood is reported once, as it happens" (tide: Tide, number: Int) {
  set_time_limit(120s)
  dealt = mystery.deal(tide, number)
  states = wanderings(dealt, number)
  for step in 1..states.size - 1 {
    (before, after) = (states[step - 1], states[step])
    outcome: Outcome = if after.whereabouts != before.whereabouts {
      :arrived
    } else if after.evidence.clues.get(before.evidence.clues.size) is some(clue) {
      :found(clue)
    } else {
      :waited
    }

    news =
      report(after, outcome, before.minute).filter(told => told.contains("the sea takes")).join(" ")
    for n, chamber in dealt.cave.chambers {
      expect news.contains(chamber.room.title)
        == (before.minute <= dealt.cave.last_dry_minute(n) < after.minute)
    }
  }
}
