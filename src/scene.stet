// Describes what the player sees. It's given the descent and never the evening, so it can't give
// anything away.
import ./cast { Marks, Quirk, Spot }
import ./cave { Direction, move_minutes }
import ./descent { Descent, Outcome, Refusal, search_minutes }
import ./evidence { Clue, Evidence }
import ./prose { in_turn, minutes, series }
import ./rooms

pub fn look(descent: Descent) -> List<Text> {
  match descent.whereabouts {
    :at_the_hole => ["You stand at the hole in the ice. A rope leads down into the dark."]
    :hauled_out => ["You lie on the ice in a spreading puddle. Two people are sitting on the rope."]
    :inside(here) => {
      chamber = descent.evidence.cave.chambers[here]
      [
        "THE {chamber.room.title.upper_ascii()}, level {chamber.level + 1}. "
          + rooms.description(chamber.room),
        (spot_lines(descent, here) + exit_lines(descent, here)).join("\n"),
      ]
    }
  }
}

fn spot_lines(descent: Descent, here: Int) -> List<Text> {
  Spot.all.map(spot => "  {spot.name.pad_end(6)} {spot_state(descent.evidence, here, spot)}")
}

pub fn spot_state(evidence: Evidence, chamber: Int, spot: Spot) -> Text {
  if evidence.marks(chamber, spot) is some(marks) { return summary(marks) }
  if evidence.cave.chambers[chamber].room.spoiled == spot { "spoiled" } else { "not searched" }
}

fn exit_lines(descent: Descent, here: Int) -> List<Text> {
  Direction.all.filter_map(way => {
    there = try descent.evidence.cave.neighbour(here, way)
    "  {way.name.pad_end(6)} to the {title(descent, there)} ({time_left(descent, there)})"
  })
}

fn title(descent: Descent, chamber: Int) -> Str {
  descent.evidence.cave.chambers[chamber].room.title
}

pub fn time_left(descent: Descent, chamber: Int) -> Text {
  if descent.minutes_left(chamber) is some(left) { "{left} min" } else { "flooded" }
}

fn summary(marks: Marks) -> Text { "{marks.first.label} + {marks.second.label}" }

// Tells how an action that began at minute `since` turned out.
pub fn report(descent: Descent, outcome: Outcome, since: Int) -> List<Text> {
  match outcome {
    :arrived => floods(descent, since) + look(descent)
    :found(clue) => [finding(clue), "  Noted: {summary(clue.marks)}"] + floods(descent, since)
    :waited => ["You wait. The sea doesn't."] + floods(descent, since)
    :caught_in(chamber) => [
      """
        The sea walks into the {title(descent, chamber)} without knocking. It reaches your knees,
        your notebook and your chin. Then a boathook finds your hood, and you leave the caves
        backward, at speed, by way of most of the ceilings.
        """,
      "You have been hauled out. Your notes are damp but legible, and everyone still wants a name.",
    ]
    :refused(refusal) => [excuse(refusal)]
  }
}

fn excuse(refusal: Refusal) -> Text {
  match refusal {
    :not_down_yet => "You're still on top of the ice. Type DOWN to take the rope."
    :too_late => "Nobody will get off the rope. All that's left is to NAME someone."
    :already_there => "You're already there."
    :cut_off => "The sea got there first. There's no dry way."
    :spoiled(spot) => "The {spot.name} here has kept no marks, so you save your time."
    :searched(spot) => "You've done the {spot.name} already. LOOK shows what you found."
  }
}

fn finding(clue: Clue) -> Text {
  opening = match clue.spot {
    :wall => "You run the lamp along the wall, and find"
    :floor => "You get down on the floor, faster than you meant to, and find"
    :pool => "You put an arm in the pool, regret it, and find"
  }

  first = in_turn(traces(clue.marks.first), clue.chamber)
  second = in_turn(traces(clue.marks.second), clue.chamber + 1)
  "{opening} {first}. Beside that: {second}."
}

table traces(quirk: Quirk) -> [Str; 3] {
  :braid      => ["a braid-shaped dent", "the print of a braid, down to the ribbon", "the lash of a flying braid"]
  :bobble_hat => [
    "a round dent with a bobble-shaped dent on top",
    "a tuft of bobble, frozen where it struck",
    "a perfect mould for making bobble hats",
  ]
  :saucepan   => [
    "a saucepan-shaped dent, with handle",
    "the dent of a saucepan, still faintly ringing",
    "a saucepan maker's name, stamped backward",
  ]
  :one_boot   => [
    "a long skid made by one boot",
    "a wide circle, drawn by one boot around a sock",
    "the track of one boot, hopping with less and less hope",
  ]
  :clogs      => [
    "a flurry of clog prints, all on the same spot",
    "two clog tracks that part company",
    "the deep ruts of clogs trying to brake",
  ]
  :flippers   => [
    "a flipper print, with the other flipper standing on it",
    "three flipper prints and a long silence",
    "the fan of flippers going hard astern",
  ]
  :sandwich   => ["half a sandwich", "a sandwich, bitten once and sat on once", "a sandwich, going down by the stern"]
  :pickle     => ["a pickle, bobbing", "a pickle with a grip squeezed into it", "a pickle that a shrimp is already wearing"]
  :toffee     => ["a toffee with a full set of tooth marks", "a toffee, stuck to a furious limpet", "a toffee, barely started"]
}

fn floods(descent: Descent, since: Int) -> List<Text> {
  cave = descent.evidence.cave
  lost = cave.numbers()
    .reversed()
    .filter(n => cave.is_dry(n, since) and not cave.is_dry(n, descent.minute))
  lowest = lost.first() else return []
  manner = in_turn(
    [
      "With a long, contented slurp",
      "With a noise like a giant finishing its soup",
      "Quietly, as if it had booked",
      "With a boom that you feel in your socks",
      "Without wiping its feet",
    ],
    lowest,
  )
  ["{manner}, the sea takes {series(lost.map(n => "the {title(descent, n)}"), "and")}."]
}

// The line that ends every reply, in place of a prompt.
pub fn status(descent: Descent) -> Text {
  match descent.whereabouts {
    :at_the_hole => "[At the hole. The clock starts when you go DOWN.]"
    :hauled_out => "[Hauled out. Read your notes, then NAME someone.]"
    :inside(here) => {
      left = descent.minutes_left(here) else panic("the player is never under water")
      exits = descent.evidence.cave.dry_neighbours(here, descent.minute + move_minutes)
      "[The {title(descent, here)} has {minutes(left)} left.{warning(left, exits.is_empty())}]"
    }
  }
}

fn warning(minutes_left: Int, is_cut_off: Bool) -> Str {
  if minutes_left < search_minutes and is_cut_off {
    " Cut off! No time to search: NAME someone."
  } else if minutes_left < search_minutes {
    " Knee deep. No time to search: move!"
  } else if minutes_left < 2 * search_minutes {
    " Ankle deep. Time for one search."
  } else if minutes_left < 4 * search_minutes {
    " Something is gurgling."
  } else {
    ""
  }
}
