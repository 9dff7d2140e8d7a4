// Deals cases, and throws back any that's unfair or dull.
import random { Rng }
import ./cast { Gatherer }
import ./cave { Cave, Tide }
import ./descent { Descent }
import ./detective
import ./evening { Collision, Evening }
import ./evidence { Evidence }

pub data Mystery { cave: Cave, party: List<Gatherer>, evening: Evening }

// The same tide and number always give the same case.
pub fn deal(tide: Tide, number: Int) -> Mystery {
  claim result.is_fair()

  var rng = random.stream(number, Int(tide))
  loop {
    mystery = invent(tide, edit rng)
    if mystery.is_lively() and mystery.is_fair() { return mystery }
  }
}

fn invent(tide: Tide, edit rng: Rng) -> Mystery {
  cave = Cave.dig(tide, edit rng)
  party = rng.sample(Gatherer.all, tide.party_size).sorted_by(who => Int(who))
  var collisions = List<Collision>()
  for _ in 0..tide.levels {
    // Pairing off a shuffled party means that nobody collides twice on a level.
    var order = copy party
    rng.shuffle(edit order)
    for pair in order[..2 * tide.width].chunks(2) { collisions.push(Collision(pair[0], pair[1])) }
  }

  Mystery { cave, party, evening: Evening { picker: party[rng.below(party.size)], collisions } }
}

// Returns what the player knows before climbing down.
pub fn Mystery.briefing(self) -> Evidence {
  Evidence { cave: @cave, party: @party, bringer: @evening.bringer() }
}

// The bucket has to change hands on every level, or all but one.
fn Mystery.is_lively(self) -> Bool {
  swaps = @cave.numbers().count(n => @evening.collisions[n].involves(@evening.holder_before(n)))
  swaps >= @cave.tide.levels - 1
}

// A case is fair if the detective, playing by the player's rules, is left with just the picker.
pub fn Mystery.is_fair(self) -> Bool {
  var descent = Descent(@briefing())
  while detective.next_action(descent) is some(action) {
    if descent.act(action, @evening) is :refused(_) | :caught_in(_) {
      panic("the detective only takes steps that there's time for")
    }
  }

  descent.evidence.suspects() == [@evening.picker]
}
