import ./descent { Action }
import ./samples { no_clues, small_evening }

// Returns the report of the last action, and the status after it.
fn told(actions: [Action]) -> (Text, Text) {
  var descent = Descent(no_clues()), paragraphs = List<Text>()
  for action in actions {
    since = descent.minute
    outcome = descent.act(action, small_evening())
    paragraphs = report(descent, outcome, since)
  }

  (paragraphs.join("\n"), status(descent))
}

fn after_waiting(count: Size, last: Action) -> (Text, Text) {
  told([Action.climb_down] + List.filled(count, Action.wait) + [last])
}

test "a chamber shows its spots and its ways out" {
  (text, line) = told([:climb_down, :walk(2), :search(:wall), :walk(3), :walk(2)])
  expect text.lines()[0].starts_with("THE PANTRY, level 2. A round seal")
  expect text.lines()[1..] == [
    "  wall   braid + braid",
    "  floor  not searched",
    "  pool   spoiled",
    "  up     to the Chapel (17 min)",
    "  right  to the Ballroom (5 min)",
  ]
  expect line == "[The Pantry has 11 minutes left.]"
}

test "a search describes both marks, and notes them plainly" {
  expect told([:climb_down, :walk(0), :search(:floor)]).0
    == "You get down on the floor, faster than you meant to, and find a long skid made by one boot. "
      + "Beside that: two clog tracks that part company.\n  Noted: one boot + clogs"
}

test "every trace names its own quirk and no other" {
  quirk = each(Quirk.all)
  for trace_text in traces(quirk) {
    named = Quirk.all.filter(
      other => trace_text.contains(other.label.trim_suffix("s").trim_suffix(" hat"))
    )
    expect named == [quirk]
  }
}

test "the player is warned when a search would take too long" {
  expect after_waiting(7, :wait).1
    == "[The Ballroom has 2 minutes left. Ankle deep. Time for one search.]"
  expect after_waiting(8, :wait).1
    == "[The Ballroom has 1 minute left. Knee deep. No time to search: move!]"
}

test "a flood is reported when it happens" {
  expect not after_waiting(9, :walk(0)).0.contains("the sea takes")
  expect after_waiting(10, :walk(0)).0.contains("the sea takes the Ballroom.")
  expect after_waiting(10, :wait).0.contains("a boathook finds your hood")
}
