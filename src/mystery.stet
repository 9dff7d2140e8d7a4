// Deals cases, and throws back any that's unfair or dull.
part proofs/mystery

import random { Rng }
import ./cast { Gatherer }
import ./cave { Cave, Tide }
import ./descent { Action, Descent, Whereabouts }
import ./detective { Advice, bottom, settles, settles_from }
import ./evening { Collision, Evening }
import ./evidence { Clue, Evidence, are_apart }
import ./rules

pub data Mystery { cave: Cave, party: List<Gatherer>, evening: Evening }

// The same tide and number always give the same case.
pub fn deal(tide: Tide, number: Int) -> Mystery {
  claim result.is_on(tide) and result.briefing().fits(result.evening)
  claim result.is_fair()

  // Rules 1 and 2 in NOTES.md: just the picker fits, and following the hints shows it.
  claim result.par() is some(par) and result.is_sure_from(Descent(result.briefing()), par)

  var rng = random.stream(number, Int(tide))
  loop {
    mystery = invent(tide, edit rng)
    if mystery.is_lively() and mystery.is_fair() { return mystery }
  }
}

fn invent(tide: Tide, edit rng: Rng) -> Mystery {
  claim result.is_on(tide) and result.briefing().fits(result.evening)

  cave = Cave.dig(tide, edit rng)
  party = choose_party(tide.party_size, edit rng)
  var collisions = List<Collision>()
  for level in 0..tide.levels {
    invariant collisions.size == level * tide.width
    invariant every lower in 0..collisions.size {
      every higher in 0..lower {
        if higher / tide.width == lower / tide.width {
          are_apart(collisions[higher], collisions[lower])
        }
      }
    }

    collisions.append(pair_off(party, tide.width, edit rng))
  }

  Mystery { cave, party, evening: Evening { picker: party[rng.below(party.size)], collisions } }
}

spec fn are_different(people: [Gatherer]) -> Bool {
  every j in 0..people.size {
    every i in 0..j { people[i] != people[j] }
  }
}

fn choose_party(size: Size, edit rng: Rng) -> List<Gatherer> {
  claim are_different(result) and result.size == min(size, Gatherer.all.size)

  rng.sample(Gatherer.all, size).sorted_by(who => Int(who))
}

// Returns the collisions of one level, where nobody collides twice.
fn pair_off(party: [Gatherer], count: Size, edit rng: Rng) -> List<Collision> {
  proved require are_different(party)
  claim result.size == count
  claim every collision in result { party.has(collision.first) and party.has(collision.second) }
  claim every j in 0..count {
    every i in 0..j { are_apart(result[i], result[j]) }
  }

  var order = copy party
  rng.shuffle(edit order)
  prove are_different(order)
  List.filled_by(count, n => Collision(order[2 * n], order[2 * n + 1]))
}

// Returns what the player knows before climbing down.
pub fn Mystery.briefing(self) -> Evidence {
  Evidence { cave: @cave, party: @party, bringer: @evening.bringer() }
}

// The bucket has to change hands on every level, or all but one.
fn Mystery.is_lively(self) -> Bool {
  swaps = @cave.numbers().count(n => @evening.collisions[n].involves(@evening.holder_before(n)))
  swaps >= @cave.tide.levels - 1
}

// A case is fair if the detective, playing by the player's rules, is left with just the picker
// whichever way each toss-up goes.
pub fn Mystery.is_fair(self) -> Bool {
  proved require @briefing().fits(@evening), @runs_downhill()
  claim if result {
    @par() is some(par) and @is_sure_from(Descent(@briefing()), par)
  }

  @par() is not none
}

// Returns the most minutes that following the hints from the start can take to leave just the
// picker, over every way of settling the toss-ups. Returns none if one of those ways loses.
pub fn Mystery.par(self) -> Size? {
  proved require @briefing().fits(@evening), @runs_downhill()
  claim if result is some(par) { @is_sure_from(Descent(@briefing()), par) }

  var won = Map<Position, Size>()
  start = Descent(@briefing())
  prove @are_alike(start, start, bottom(start.evidence))
  @latest_win(start, edit won)
}

// There can be millions of routes, but they keep meeting, so `won` has the answer for each position
// that's done.
fn Mystery.latest_win(self, descent: Descent, edit won: Map<Position, Size>) -> Size? {
  proved require @is_playing(descent), @are_sure(won)
  claim @are_sure(won)
  claim if result is some(par) { @is_sure_for_all_like(descent, par) }

  :tracing(level, holder) = detective.progress(descent.evidence) else {
    proof all_sure_once_solved(self, descent)
    return descent.minute
  }

  position = Position(descent, level)
  if won.get(position) is some(minute) {
    proof all_sure_at(self, descent, position, minute)
    return minute
  }

  // A level that's past settling leaves two suspects or more, whatever is found above it.
  advised = try detective.follow(descent, level, holder)
  var latest = descent.minute
  for done, step in advised.steps {
    // Each step so far wins for every player who is in this position, and not just for this one.
    invariant every i in 0..done { @is_sure_step(position, advised.steps[i], latest) }

    var next = copy descent
    if next.act(step, @evening) is :refused(_) | :caught_in(_) {
      panic("the detective only takes steps that there's time for")
    }

    finish = try @latest_win(next, edit won)
    proof step_is_sure(self, descent, position, step, next, finish)
    latest = max(latest, finish)
  }

  proof position_is_sure(self, descent, position, holder, advised, latest)
  won[position] = latest
  latest
}

// All that the rest of a trip depends on. It leaves out the clues of the levels that are settled,
// since every route settles them the same way.
data Position { whereabouts: Whereabouts, minute: Size, clues_by_level: List<List<Clue>> }

fn Position.new(descent: Descent, level: Int) -> Position {
  Position {
    whereabouts: descent.whereabouts,
    minute: descent.minute,
    clues_by_level: List.filled_by(level + 1, n => descent.evidence.on_level(n).clues),
  }
}

// The rest of this file defines the terms of the claims that other modules rely on.

// Says whether a case has this tide's party and cave. The water goes by a chamber's number, so it
// matters that those run downhill.
pub spec fn Mystery.is_on(self, tide: Tide) -> Bool {
  @cave.tide == tide
    and @party.size == tide.party_size
    and @cave.chambers.size == tide.levels * tide.width
    and every n, chamber in @cave.chambers { chamber.level == n / tide.width }
}

// Says whether the chambers are numbered level by level, from the top.
pub spec fn Mystery.runs_downhill(self) -> Bool {
  every lower in 0..@cave.chambers.size {
    every higher in 0..lower { @cave.chambers[higher].level <= @cave.chambers[lower].level }
  }
}

// The player at the start, and then after each step.
pub spec data Trip { stops: List<Descent> }

// Says whether following the hints from here leaves just the picker by minute `par`, however the
// toss-ups go.
pub spec fn Mystery.is_sure_from(self, start: Descent, par: Int) -> Bool {
  opaque
  every trip: Trip {
    if @follows_hints(start, trip.stops) { @is_on_course(trip.stops, par) }
  }
}

// Says whether a trip keeps to the rules, and each of its steps is the one that a hint gave, or
// another side of its toss-up.
pub spec fn Mystery.follows_hints(self, start: Descent, stops: [Descent]) -> Bool {
  stops.size > 0
    and stops[0] == start
    and every i in 1..stops.size { @is_hinted(stops[i - 1], stops[i]) }
}

pub spec fn Mystery.is_hinted(self, before: Descent, after: Descent) -> Bool {
  detective.hint(before) returns _
    and detective.hint(before).advice() is some(advised)
    and any step in advised.steps { rules.is_step(before, step, after, @evening) }
}

// Says whether a trip is still dry and within par, and the hints only stop when exactly one person
// fits the evidence, who is the picker. Each step takes time, so they can't go on forever.
pub spec fn Mystery.is_on_course(self, stops: [Descent], par: Int) -> Bool {
  end = stops.last() else return false
  end.whereabouts is not :hauled_out
    and stops[0].minute + stops.size - 1 <= end.minute <= par
    and end.evidence.fits(@evening)
    and if detective.hint(end) returns told {
      told.advice() is not none
        or (detective.progress(end.evidence) is :solved(_) and every other: Evening {
          if end.evidence.fits(other) { other.picker == @evening.picker }
        })
    }
}
