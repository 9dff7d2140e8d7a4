// Deals cases, and throws back any that's unfair or dull.
import random { Rng }
import ./cast { Gatherer }
import ./cave { Cave, Tide }
import ./descent { Descent }
import ./detective
import ./evening { Collision, Evening }
import ./evidence { Evidence, are_apart }
import ./rules

pub data Mystery { cave: Cave, party: List<Gatherer>, evening: Evening }

// Says whether a case has this tide's party and cave. The water goes by a chamber's number, so it
// matters that those run downhill.
pub spec fn Mystery.is_on(self, tide: Tide) -> Bool {
  @cave.tide == tide
    and @party.size == tide.party_size
    and @cave.chambers.size == tide.levels * tide.width
    and every n, chamber in @cave.chambers { chamber.level == n / tide.width }
}

// The player at the hole, and then after each step.
pub spec data Trip { stops: List<Descent> }

// Says whether a trip of the detective's gets enough clues before they flood. It may owe something
// to luck, since the cases where the detective's choices turn out badly are thrown back.
pub spec fn Mystery.is_solved_by(self, stops: [Descent]) -> Bool {
  end = stops.last() else return false
  @follows_detective(stops)
    and end.whereabouts is not :hauled_out
    // Exactly one person fits the evidence, and it's the picker.
    and end.evidence.fits(@evening)
    and every other: Evening {
      if end.evidence.fits(other) { other.picker == @evening.picker }
    }
}

// Says whether a trip starts with just the briefing and keeps to the rules, and each of its steps
// is the one that a hint gave, or another side of its toss-up.
pub spec fn Mystery.follows_detective(self, stops: [Descent]) -> Bool {
  start = stops.first() else return false
  start.whereabouts is :at_the_hole
    and start.evidence.clues.is_empty()
    and start.evidence.cave == @cave
    and start.evidence.party == @party
    and start.evidence.bringer == @evening.bringer()
    and every i in 1..stops.size {
      detective.advice(stops[i - 1]) is some(advised)
        and any step in advised.steps { rules.is_step(stops[i - 1], step, stops[i], @evening) }
    }
}

// Says whether a trip is still dry, and either the hints have a step that can be taken, or exactly
// one person fits the evidence and it's the picker. Each step takes time, so it can't go on
// forever.
pub spec fn Mystery.is_on_course(self, stops: [Descent]) -> Bool {
  end = stops.last() else return false
  end.whereabouts is not :hauled_out
    and end.minute >= stops.size - 1
    and end.evidence.fits(@evening)
    and match detective.advice(end) {
      some(advised) => every step in advised.steps { rules.is_possible(end, step) }
      none => every other: Evening {
        if end.evidence.fits(other) { other.picker == @evening.picker }
      }
    }
}

// The same tide and number always give the same case.
pub fn deal(tide: Tide, number: Int) -> Mystery {
  claim result.is_on(tide) and result.briefing().fits(result.evening)
  claim result.is_fair()

  // Rules 1 and 2.
  claim any trip: Trip { result.is_solved_by(trip.stops) }
  claim every trip: Trip {
    if result.follows_detective(trip.stops) { result.is_on_course(trip.stops) }
  }

  var rng = random.stream(number, Int(tide))
  loop {
    mystery = invent(tide, edit rng)
    if mystery.is_lively() and mystery.is_fair() { return mystery }
  }
}

fn invent(tide: Tide, edit rng: Rng) -> Mystery {
  claim result.is_on(tide) and result.briefing().fits(result.evening)

  cave = Cave.dig(tide, edit rng)
  party = choose_party(tide.party_size, edit rng)
  var collisions = List<Collision>()
  for level in 0..tide.levels {
    invariant collisions.size == level * tide.width
    invariant every lower in 0..collisions.size {
      every higher in 0..lower {
        if higher / tide.width == lower / tide.width {
          are_apart(collisions[higher], collisions[lower])
        }
      }
    }

    collisions.append(pair_off(party, tide.width, edit rng))
  }

  Mystery { cave, party, evening: Evening { picker: party[rng.below(party.size)], collisions } }
}

spec fn are_different(people: [Gatherer]) -> Bool {
  every j in 0..people.size {
    every i in 0..j { people[i] != people[j] }
  }
}

fn choose_party(size: Size, edit rng: Rng) -> List<Gatherer> {
  claim are_different(result) and result.size == min(size, Gatherer.all.size)

  rng.sample(Gatherer.all, size).sorted_by(who => Int(who))
}

// Returns the collisions of one level, where nobody collides twice.
fn pair_off(party: [Gatherer], count: Size, edit rng: Rng) -> List<Collision> {
  proved require are_different(party)
  claim result.size == count
  claim every collision in result { party.has(collision.first) and party.has(collision.second) }
  claim every j in 0..count {
    every i in 0..j { are_apart(result[i], result[j]) }
  }

  var order = copy party
  rng.shuffle(edit order)
  prove are_different(order)
  List.filled_by(count, n => Collision(order[2 * n], order[2 * n + 1]))
}

// Returns what the player knows before climbing down.
pub fn Mystery.briefing(self) -> Evidence {
  Evidence { cave: @cave, party: @party, bringer: @evening.bringer() }
}

// The bucket has to change hands on every level, or all but one.
fn Mystery.is_lively(self) -> Bool {
  swaps = @cave.numbers().count(n => @evening.collisions[n].involves(@evening.holder_before(n)))
  swaps >= @cave.tide.levels - 1
}

// A case is fair if the detective, playing by the player's rules, is left with just the picker.
pub fn Mystery.is_fair(self) -> Bool {
  claim if result and @briefing().fits(@evening) {
    any trip: Trip { @is_solved_by(trip.stops) }
  }

  var descent = Descent(@briefing())
  spec var stops: [Descent] = [descent]
  while detective.advice(descent) is some(advised) {
    invariant @follows_detective(stops) and identical(stops[stops.size - 1], descent)
    invariant descent.whereabouts is not :hauled_out
    invariant if @briefing().fits(@evening) { descent.evidence.fits(@evening) }

    if descent.act(advised.steps[0], @evening) is :refused(_) | :caught_in(_) {
      panic("the detective only takes steps that there's time for")
    }

    spec stops = stops + [descent]
  }

  descent.evidence.suspects() == [@evening.picker]
}
