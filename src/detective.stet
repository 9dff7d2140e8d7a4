// A careful player, who decides each step from the chart and the clues so far. Its decisions are
// the game's hints, and the dealer follows them to vet each case and to work out its par.
import ./cast { Gatherer, Spot }
import ./descent { Action, Descent, search_minutes }
import ./evening { Evening }
import ./evidence { Evidence }
import ./rules

// How far back the bucket can be followed for certain.
pub type Progress = solved(Gatherer) | tracing(level: Int, holder: Gatherer)

pub fn progress(evidence: Evidence) -> Progress {
  // A hint never names the wrong person.
  claim if result is :solved(named) {
    every evening: Evening {
      if evidence.fits(evening) { evening.picker == named }
    }
  }

  // Tracing stops at the lowest level that isn't settled, and has the true holder there.
  claim every evening: Evening {
    if evidence.fits(evening) {
      match result {
        :solved(_) => settles_from(evidence, 0, evening)
        :tracing(level, carrier) => 0 <= level <= bottom(evidence)
          and carrier == evening.carrier_out_of(level, evidence.cave)
          and settles_from(evidence, level + 1, evening)
          and not settles(evidence, level, evening)
      }
    }
  }

  cave = evidence.cave
  var holder = evidence.bringer
  for level in reverse 0..cave.level_count() {
    invariant every evening: Evening {
      if evidence.fits(evening) {
        holder == evening.carrier_into(level, cave) and settles_from(evidence, level, evening)
      }
    }

    [earlier] = evidence.sources(level, holder) else return :tracing(level, holder)
    holder = earlier
  }

  :solved(holder)
}

pub spec fn bottom(evidence: Evidence) -> Int {
  evidence.cave.chambers[evidence.cave.chambers.size - 1].level
}

// Says whether the clues show whom the true carrier had the bucket from on a level.
pub spec fn settles(evidence: Evidence, level: Int, evening: Evening) -> Bool {
  carrier = evening.carrier_out_of(level, evidence.cave)
  evidence.sources(level, carrier) returns _ and evidence.sources(level, carrier).size == 1
}

pub spec fn settles_from(evidence: Evidence, highest: Int, evening: Evening) -> Bool {
  every level in highest..=bottom(evidence) { settles(evidence, level, evening) }
}

// Whom to follow on which level, and how. A hint gives the first of the steps. If there are more,
// it's a toss-up: they're searches of the same chamber, and just as good.
pub data Advice { level: Int, who: Gatherer, steps: List<Action> } where steps.size > 0

// A level that's past settling. `holder` carried the bucket out of it, but no clue in reach can
// show who carried it in.
pub data LostLevel { level: Int, holder: Gatherer, suspects: List<Gatherer> }

pub type Hint =
  | solved(Gatherer)            // Only this person fits.
  | settle(Advice)              // The lowest level that isn't settled has a clue in reach.
  | lead_on(LostLevel, Advice)  // It has none, but a clue further up may shorten the list.
  | gamble(LostLevel)           // No clue in reach can shorten the list.

pub fn hint(descent: Descent) -> Hint {
  // Whatever a hint says to do, the player is still dry when it's done.
  claim if result.advice() is some(advised) {
    every step in advised.steps { rules.is_safe(descent, step) }
  }

  // A hint names someone just when the case is solved. Until then, it keeps to the lowest level
  // that isn't settled for as long as it can.
  claim progress(descent.evidence) returns _
  claim match progress(descent.evidence) {
    :solved(picker) => result == :solved(picker)
    :tracing(level, who) => result is not :solved(_)
      and if follow(descent, level, who) is some(advised) { result == :settle(advised) }
  }

  // A hint's list of suspects leaves out nobody who fits.
  claim if result is :lead_on(lost, _) | :gamble(lost) {
    every evening: Evening {
      if descent.evidence.fits(evening) { lost.suspects.has(evening.picker) }
    }
  }

  match progress(descent.evidence) {
    :solved(picker) => :solved(picker)
    :tracing(level, holder) => {
      if follow(descent, level, holder) is some(advised) { return :settle(advised) }

      lost = LostLevel { level, holder, suspects: descent.evidence.suspects() }
      if follow_above(descent, level) is some(advised)
          and may_shorten(lost.suspects, advised.level, descent.evidence) {
        :lead_on(lost, advised)
      } else {
        :gamble(lost)
      }
    }
  }
}

// Returns none if the hint gives no step to take in the cave.
pub fn Hint.advice(self) -> Advice? {
  match self {
    :settle(advised) | :lead_on(_, advised) => advised
    :solved(_) | :gamble(_) => none
  }
}

// Follows the first open person on the lowest level above the lost one that has a useful clue in
// reach. Someone is open if they may have carried the bucket out of a level, and it isn't settled
// whom they had it from.
fn follow_above(descent: Descent, lost_level: Int) -> Advice? {
  claim if result is some(advised) {
    every step in advised.steps { rules.is_safe(descent, step) }
  }

  evidence = descent.evidence
  for level in reverse 0..lost_level {
    carriers = evidence.carriers_into(level + 1)
    who = carriers.first_where(carrier => evidence.sources(level, carrier).size > 1) else continue
    if follow(descent, level, who) is some(advised) { return advised }
  }

  none
}

// Says whether clues on this level and above could still rule out a suspect. They can't rule out
// anyone who may have carried the bucket out of it, and each of those leads back to a different
// picker, so there will always be at least as many suspects.
fn may_shorten(suspects: [Gatherer], level: Int, evidence: Evidence) -> Bool {
  suspects.size > evidence.carriers_into(level + 1).size
}

// Says how to find whom someone had the bucket from on a level. Returns none if no useful clue
// there can be reached in time.
pub fn follow(descent: Descent, level: Int, who: Gatherer) -> Advice? {
  claim if result is some(advised) {
    every step in advised.steps {
      rules.is_safe(descent, step) and keeps_to(descent, step, level)
    }
  }

  steps: List<Action> = match descent.whereabouts {
    :at_the_hole => [:climb_down]
    :hauled_out => return none
    :inside(here) => {
      found = leads(descent.evidence.on_level(level), here, descent.minute, level, who)
      best = try found.min_by(lead => lead.priority())
      if best.chamber == here {
        found.filter(lead => lead.priority() == best.priority()).map(lead => :search(lead.spot))
      } else {
        [:walk(best.chamber)]
      }
    }
  }

  Advice { level, who, steps }
}

// Says whether a step is a move, or a search on this level.
pub spec fn keeps_to(descent: Descent, step: Action, level: Int) -> Bool {
  step is :climb_down | :walk(_)
    or (step is :search(_)
      and descent.whereabouts is :inside(here)
      and descent.evidence.cave.chambers[here].level == level)
}

// A search that could be finished in time, and whose result isn't known already.
data Lead {
  chamber: Int,
  spot: Spot,
  fits_holder: Bool,
  minutes_away: Int,
  lookalikes: Int,  // how many of the party would leave the same mark as the holder
}

// Chambers where the holder could have been come first, and the rest only help by elimination.
// Then come the nearest, the first to flood, and the spot where the holder's mark is rarest.
fn Lead.priority(self) -> (Bool, Int, Int, Int) {
  (not @fits_holder, @minutes_away, -@chamber, @lookalikes)
}

fn leads(evidence: Evidence, here: Int, minute: Size, level: Int, holder: Gatherer) -> List<Lead> {
  claim every lead in result { evidence.cave.is_dry(lead.chamber, minute + search_minutes) }
  claim every lead in result {
    0 <= lead.chamber < evidence.cave.chambers.size
      and evidence.cave.chambers[lead.chamber].level == level
  }

  var found = List<Lead>()
  for chamber in evidence.cave.row(level) {
    minutes_away = evidence.cave.walking_time(here, chamber, minute) else continue
    if not evidence.cave.is_dry(chamber, minute + minutes_away + search_minutes) { continue }

    explanations = evidence.explanations(chamber)
    fits_holder = explanations.any(collision => collision.involves(holder))
    for spot in Spot.all {
      is_known = Set.of(explanations.map(collision => collision.marks(spot))).size == 1
      if is_known or evidence.cave.chambers[chamber].room.spoiled == spot { continue }
      lookalikes = evidence.party.count(who => who.quirk(spot) == holder.quirk(spot))
      found.push(Lead { chamber, spot, fits_holder, minutes_away, lookalikes })
    }
  }

  found
}
