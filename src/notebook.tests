import ./descent { Action }
import ./samples { after, no_clues }

test "the cast list gives each gatherer's quirks" {
  expect cast_list([:agatha, :edgar]).lines() == [
    "  WHO     HEAD (wall)  FEET (floor)  SNACK (pool)",
    "  Agatha  braid        one boot      sandwich",
    "  Edgar   bobble hat   clogs         toffee",
  ]
}

test "the chart shows the player, the water, the climbs and what's spoiled" {
  expect chart(after([Action.climb_down, :walk(1)] + List.filled(9, Action.wait))).lines() == [
    "  Level 1   Chapel (YOU) ---- Library",
    "            11 min            17 min",
    "              |                 |",
    "  Level 2   Pantry ---------- ~Ballroom~",
    "            5 min             flooded",
    "            pool spoiled",
  ]
}

test "the notes list what was found, lowest level first" {
  expect notes(no_clues()).contains("blank")
  descent = after([:climb_down, :walk(0), :search(:floor), :walk(3), :search(:pool)])
  expect notes(descent.evidence).lines() == [
    "  LEVEL 2   WALL          FLOOR             POOL",
    "  Pantry    not searched  not searched      spoiled",
    "  Ballroom  not searched  not searched      toffee + toffee",
    "  LEVEL 1   WALL          FLOOR             POOL",
    "  Chapel    not searched  not searched      not searched",
    "  Library   not searched  one boot + clogs  not searched",
  ]
}
