// Deals cases, and throws back any that's unfair or dull.
import random { Rng }
import ./cast { Gatherer }
import ./cave { Cave, Tide }
import ./descent { Descent }
import ./detective
import ./evening { Collision, Evening }
import ./evidence { Evidence, are_apart }

pub data Mystery { cave: Cave, party: List<Gatherer>, evening: Evening }

// The same tide and number always give the same case.
pub fn deal(tide: Tide, number: Int) -> Mystery {
  claim result.briefing().fits(result.evening)
  claim result.is_fair()

  var rng = random.stream(number, Int(tide))
  loop {
    mystery = invent(tide, edit rng)
    if mystery.is_lively() and mystery.is_fair() { return mystery }
  }
}

fn invent(tide: Tide, edit rng: Rng) -> Mystery {
  claim result.briefing().fits(result.evening)

  cave = Cave.dig(tide, edit rng)
  party = choose_party(tide.party_size, edit rng)
  var collisions = List<Collision>()
  for level in 0..tide.levels {
    invariant collisions.size == level * tide.width
    invariant every collision in collisions {
      party.has(collision.first) and party.has(collision.second)
    }

    invariant every lower in 0..collisions.size {
      every higher in 0..lower {
        if higher / tide.width == lower / tide.width {
          are_apart(collisions[higher], collisions[lower])
        }
      }
    }

    collisions.append(pair_off(party, tide.width, edit rng))
  }

  Mystery { cave, party, evening: Evening { picker: party[rng.below(party.size)], collisions } }
}

spec fn are_different(people: [Gatherer]) -> Bool {
  every j in 0..people.size {
    every i in 0..j { people[i] != people[j] }
  }
}

fn choose_party(size: Size, edit rng: Rng) -> List<Gatherer> {
  claim are_different(result)

  rng.sample(Gatherer.all, size).sorted_by(who => Int(who))
}

// Returns the collisions of one level, where nobody collides twice.
fn pair_off(party: [Gatherer], count: Size, edit rng: Rng) -> List<Collision> {
  proved require are_different(party)
  claim result.size == count
  claim every collision in result { party.has(collision.first) and party.has(collision.second) }
  claim every j in 0..count {
    every i in 0..j { are_apart(result[i], result[j]) }
  }

  var order = copy party
  rng.shuffle(edit order)
  prove are_different(order)
  List.filled_by(count, n => Collision(order[2 * n], order[2 * n + 1]))
}

// Returns what the player knows before climbing down.
pub fn Mystery.briefing(self) -> Evidence {
  Evidence { cave: @cave, party: @party, bringer: @evening.bringer() }
}

// The bucket has to change hands on every level, or all but one.
fn Mystery.is_lively(self) -> Bool {
  swaps = @cave.numbers().count(n => @evening.collisions[n].involves(@evening.holder_before(n)))
  swaps >= @cave.tide.levels - 1
}

// A case is fair if the detective, playing by the player's rules, is left with just the picker.
pub fn Mystery.is_fair(self) -> Bool {
  var descent = Descent(@briefing())
  while detective.next_action(descent) is some(action) {
    if descent.act(action, @evening) is :refused(_) | :caught_in(_) {
      panic("the detective only takes steps that there's time for")
    }
  }

  descent.evidence.suspects() == [@evening.picker]
}
