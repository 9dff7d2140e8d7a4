// What a player may do and what it costs, as README.md and NOTES.md put it. Only claims use this.
// It repeats the numbers, so that one slip can't be in both it and the code. The helpers that it
// shares with the code, for the water, the passages and the marks, have claims of their own.
import ./cast { Spot }
import ./descent { Action, Descent }
import ./evening { Evening }
import ./evidence { Evidence }

pub spec fn is_possible(before: Descent, action: Action) -> Bool {
  :inside(here) =
    before.whereabouts else return before.whereabouts is :at_the_hole and action is :climb_down
  cave = before.evidence.cave
  match action {
    :climb_down => false
    :wait => true
    :walk(there) => there != here
      and any passages: Size { cave.can_walk(here, there, before.minute, passages) }
    :search(spot) => 0 <= here < cave.chambers.size
      and cave.chambers[here].room.spoiled != spot
      and every clue in before.evidence.clues { clue.chamber != here or clue.spot != spot }
  }
}

// Says whether trying an action takes the player from `before` to `after`.
pub spec fn is_step(before: Descent, action: Action, after: Descent, evening: Evening) -> Bool {
  if not is_possible(before, action) { return identical(after, before) }

  cave = before.evidence.cave
  spent = after.minute - before.minute
  learns_nothing = identical(after.evidence, before.evidence)
  :inside(here) = before.whereabouts
    else return spent == 1
      and learns_nothing
      and after.whereabouts is :inside(n)
      and n == cave.chambers.size - 1

  if action is :walk(there) {
    return after.whereabouts == :inside(there)
      and learns_nothing
      and is_shortest_walk(before, here, there, spent)
  }

  if spent != if action is :wait { 1 } else { 2 } { return false }
  if not cave.is_dry(here, after.minute) {
    return after.whereabouts is :hauled_out and learns_nothing
  }

  after.whereabouts == :inside(here)
    and if action is :search(spot) {
      adds_true_clue(before.evidence, after.evidence, here, spot, evening)
    } else {
      learns_nothing
    }
}

// Says whether a player who tries an action can't be hauled out for it, whatever they find.
pub spec fn is_safe(before: Descent, action: Action) -> Bool {
  every after: Descent {
    every evening: Evening {
      if is_step(before, action, after, evening) { after.whereabouts is not :hauled_out }
    }
  }
}

spec fn is_shortest_walk(before: Descent, here: Int, there: Int, passages: Int) -> Bool {
  cave = before.evidence.cave
  cave.can_walk(here, there, before.minute, passages)
    and every fewer in 0..passages { not cave.can_walk(here, there, before.minute, fewer) }
}

spec fn adds_true_clue(
  before: Evidence,
  after: Evidence,
  chamber: Int,
  spot: Spot,
  evening: Evening,
) -> Bool {
  clue = after.clues.last() else return false
  after.cave == before.cave
    and after.party == before.party
    and after.bringer == before.bringer
    and after.clues == before.clues + [clue]
    and clue.chamber == chamber
    and clue.spot == spot
    and 0 <= chamber < evening.collisions.size
    and clue.marks == evening.collisions[chamber].marks(spot)
}
