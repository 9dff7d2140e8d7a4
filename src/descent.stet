// The player's trip through the cave: where they are, what time it is and what they've found.
import ./cast { Spot }
import ./cave { move_minutes }
import ./evening { Evening }
import ./evidence { Clue, Evidence }
import ./rules

pub const search_minutes = 2
pub const wait_minutes = 1

pub type Whereabouts = at_the_hole | inside(Int) | hauled_out

// Everything that takes time.
pub type Action = climb_down | walk(Int) | search(Spot) | wait

pub type Refusal =
  | not_down_yet
  | too_late
  | already_there
  | cut_off
  | spoiled(Spot)
  | searched(Spot)

pub type Outcome = arrived | found(Clue) | waited | caught_in(Int) | refused(Refusal)

pub type Descent {
  pub readonly evidence: Evidence,
  pub readonly whereabouts: Whereabouts = :at_the_hole,
  pub readonly minute: Size = 0,
}
  // The player is never under water.
  claim if @whereabouts is :inside(here) {
    0 <= here < @evidence.cave.chambers.size and @evidence.cave.is_dry(here, @minute)
  }

  claim if @whereabouts is :at_the_hole { @minute == 0 }

pub fn Descent.new(take evidence: Evidence) -> Descent { Descent { evidence } }

// Returns how much longer the player could stay in a chamber, or none if it's under water.
pub fn Descent.minutes_left(self, chamber: Int) -> Size? {
  Size.of(@evidence.cave.last_dry_minute(chamber) - @minute)
}

pub fn Descent.act(edit self, action: Action, evening: Evening) -> Outcome {
  // Just what's possible is done, at just its cost, and the outcome says what happened.
  claim rules.is_step(old self, action, self, evening)
  claim (result is :refused(_)) == not rules.is_possible(old self, action)
  claim (result is :caught_in(_))
    == (@whereabouts is :hauled_out and old @whereabouts is :inside(_))

  // Whatever is done takes time, and whatever is refused is free.
  claim if result is :refused(_) { identical(self, old self) } else { @minute > old @minute }

  // The notes only ever gain a true clue, from a chamber where the player stands and is still dry.
  claim if result is :found(clue) {
    identical(@evidence, Evidence { ..old @evidence, clues: old @evidence.clues + [clue] })
      and action == :search(clue.spot)
      and @whereabouts == :inside(clue.chamber)
      and @whereabouts == old @whereabouts
      and clue.marks == evening.collisions[clue.chamber].marks(clue.spot)
  } else {
    identical(@evidence, old @evidence)
  }

  // No search rules out what really happened.
  claim if (old @evidence).fits(evening) { @evidence.fits(evening) }

  // Only the water gets the player hauled out, and there's no way back down.
  claim if old @whereabouts is :inside(here) and @whereabouts is :hauled_out {
    not @evidence.cave.is_dry(here, @minute)
  }

  claim if old @whereabouts is :at_the_hole { @whereabouts is not :hauled_out }
  claim if old @whereabouts is :hauled_out { result is :refused(_) }

  match @whereabouts {
    :at_the_hole => if action is :climb_down { @climb_down() } else { :refused(:not_down_yet) }
    :hauled_out => :refused(:too_late)
    :inside(here) => match action {
      :climb_down => :refused(:already_there)
      :walk(there) => @walk(here, there)
      :search(spot) => @search(here, spot, evening)
      :wait => if @linger(here, wait_minutes) { :waited } else { :caught_in(here) }
    }
  }
}

fn Descent.climb_down(edit self) -> Outcome {
  proved require @whereabouts == :at_the_hole

  @minute += move_minutes
  @whereabouts = :inside(@evidence.cave.lowest())
  :arrived
}

fn Descent.walk(edit self, here: Int, there: Int) -> Outcome {
  proved require @whereabouts == :inside(here)

  if here == there { return :refused(:already_there) }
  minutes = @evidence.cave.walking_time(here, there, @minute) else return :refused(:cut_off)
  @minute += minutes
  @whereabouts = :inside(there)
  :arrived
}

fn Descent.search(edit self, here: Int, spot: Spot, evening: Evening) -> Outcome {
  proved require @whereabouts == :inside(here)

  if @evidence.cave.chambers[here].room.spoiled == spot { return :refused(:spoiled(spot)) }
  if @evidence.marks(here, spot) is not none { return :refused(:searched(spot)) }
  if not @linger(here, search_minutes) { return :caught_in(here) }

  clue = Clue { chamber: here, spot, marks: evening.collisions[here].marks(spot) }
  @evidence.clues.push(clue)
  :found(clue)
}

// Spends time in a chamber. Returns false if the water came first, and the player was hauled out.
fn Descent.linger(edit self, here: Int, minutes: Size) -> Bool {
  proved require @whereabouts == :inside(here)

  @minute += minutes
  if @evidence.cave.is_dry(here, @minute) { return true }
  @whereabouts = :hauled_out
  false
}
