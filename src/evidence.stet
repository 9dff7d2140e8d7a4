// All that the player knows, and what follows from it. Nothing here can see what really happened.
import ./cast { Gatherer, Marks, Spot }
import ./cave { Cave }
import ./evening { Collision, Evening, carry_one_more }

pub data Clue { chamber: Int, spot: Spot, marks: Marks }

pub data Evidence {
  cave: Cave,
  party: List<Gatherer>,
  bringer: Gatherer,  // who came up with the splendid bucket
  clues: List<Clue> = [],
}

// Says whether an evening agrees with all that the player has been told and has found.
pub spec fn Evidence.fits(self, evening: Evening) -> Bool {
  collisions = evening.collisions
  collisions.size == @cave.chambers.size
    and @party.has(evening.picker)
    and evening.bringer() == @bringer
    and (every n in 0..collisions.size { @explains(collisions[n], n) })
    and every higher in 0..collisions.size {
      every lower in higher + 1..collisions.size {
        if @cave.chambers[higher].level == @cave.chambers[lower].level {
          are_apart(collisions[higher], collisions[lower])
        }
      }
    }
}

pub spec fn Evidence.explains(self, collision: Collision, chamber: Int) -> Bool {
  @party.has(collision.first) and @party.has(collision.second) and every clue in @clues {
    if clue.chamber == chamber { collision.marks(clue.spot) == clue.marks }
  }
}

pub spec fn are_apart(a: Collision, b: Collision) -> Bool {
  a.first != b.first and a.first != b.second and a.second != b.first and a.second != b.second
}

pub fn Evidence.marks(self, chamber: Int, spot: Spot) -> Marks? {
  @clues.first_where(clue => clue.chamber == chamber and clue.spot == spot)?.marks
}

// Returns the collisions that would explain the marks found in a chamber, taken by itself.
pub fn Evidence.explanations(self, chamber: Int) -> List<Collision> {
  claim every collision: Collision { result.has(collision) == @explains(collision, chamber) }

  collisions_among(@party).filter(collision => {
    @clues.all(clue => clue.chamber != chamber or collision.marks(clue.spot) == clue.marks)
  })
}

fn collisions_among(party: [Gatherer]) -> List<Collision> {
  claim every collision: Collision {
    result.has(collision) == (party.has(collision.first) and party.has(collision.second))
  }

  party.flat_map(first => party.filter_map(second => {
    if Int(first) < Int(second) { Collision { first, second } } else { none }
  }))
}

// Returns every pair who could have fallen in a chamber, in the party's order. Nobody collides
// twice on a level, so the clues of its other chambers count too.
pub fn Evidence.possible_pairs(self, chamber: Int) -> List<Collision> {
  // No evening that fits is left out, so the true pair is there, and the list is nothing new.
  claim every evening: Evening {
    if @fits(evening) { result.has(evening.collisions[chamber]) }
  }

  level = @cave.chambers[chamber].level
  others = @cave.numbers().filter(n => n != chamber and @cave.chambers[n].level == level)
  @explanations(chamber).filter(pair => @can_explain(others, [pair]))
}

// Says whether these chambers can each be given a pair that fits its marks, with nobody used twice
// and nobody from the pairs that are `taken`.
fn Evidence.can_explain(self, chambers: [Int], taken: [Collision]) -> Bool {
  claim every evening: Evening {
    if @fits(evening) and are_all_apart(evening, chambers, taken) { result }
  }

  chamber = chambers.first() else return true
  pairs = @explanations(chamber)
  for done, pair in pairs {
    invariant every evening: Evening {
      if @fits(evening) and are_all_apart(evening, chambers, taken) {
        not pairs[..done].has(evening.collisions[chamber])
      }
    }

    if taken.any(other => other.involves(pair.first) or other.involves(pair.second)) { continue }
    if @can_explain(chambers[1..], taken + [pair]) { return true }
  }

  false
}

// Says whether nobody fell in two of these chambers, or in one of them and a pair that's `taken`.
spec fn are_all_apart(evening: Evening, chambers: [Int], taken: [Collision]) -> Bool {
  collisions = evening.collisions
  (every n in chambers { 0 <= n < collisions.size }) and every j, n in chambers {
    (every other in taken { are_apart(other, collisions[n]) })
      and every i in 0..j { are_apart(collisions[chambers[i]], collisions[n]) }
  }
}

// Returns everyone who could have filled the bucket, going by the clues so far.
pub fn Evidence.suspects(self) -> List<Gatherer> {
  // Nobody who fits the evidence is left out. So if there's one suspect, nobody else fits.
  claim every evening: Evening {
    if @fits(evening) { result.has(evening.picker) }
  }

  @holders_before(0)
}

// Returns everyone who could have had the bucket just before the collision in a chamber.
pub fn Evidence.holders_before(self, chamber: Int) -> List<Gatherer> {
  claim every evening: Evening {
    if @fits(evening) { result.has(evening.holder_before(chamber)) }
  }

  @trace_back(chamber, @cave.chambers.size, @bringer)
}

// Returns everyone who could have carried the bucket into a level.
pub fn Evidence.carriers_into(self, level: Int) -> List<Gatherer> {
  @holders_before(@cave.count_above(level))
}

// Returns everyone who could have carried the bucket into a level, if `carrier` carried it into a
// lower one.
pub fn Evidence.carriers_given(self, level: Int, lower: Int, carrier: Gatherer) -> List<Gatherer> {
  claim every evening: Evening {
    if @fits(evening) and evening.carrier_into(lower, @cave) == carrier {
      result.has(evening.carrier_into(level, @cave))
    }
  }

  @trace_back(@cave.count_above(level), @cave.count_above(lower), carrier)
}

// Returns everyone who could have carried the bucket into a level, if `carrier` carried it out.
pub fn Evidence.sources(self, level: Int, carrier: Gatherer) -> List<Gatherer> {
  claim every evening: Evening {
    if @fits(evening) and evening.carrier_out_of(level, @cave) == carrier {
      result.has(evening.carrier_into(level, @cave))
    }
  }

  @on_level(level).trace_back(@cave.count_above(level), @cave.count_above(level + 1), carrier)
}

// Leaves out the clues of every other level, which say nothing about who hit whom on this one.
pub fn Evidence.on_level(self, level: Int) -> Evidence {
  (first, end) = (@cave.count_above(level), @cave.count_above(level + 1))
  Evidence { ..self, clues: @clues.filter(clue => first <= clue.chamber < end) }
}

// Returns everyone who could have had the bucket before `chamber`, if `carrier` had it before
// `end`.
fn Evidence.trace_back(self, chamber: Int, end: Int, carrier: Gatherer) -> List<Gatherer> {
  claim every evening: Evening {
    if @fits(evening) and evening.holder_before(end) == carrier {
      result.has(evening.holder_before(chamber))
    }
  }

  theories = @theories(chamber, end, carrier)
  prove every evening: Evening {
    if @fits(evening) { @party.has(evening.holder_before(chamber)) }
  } by {
    stays_in_party(self, evening, chamber)
  }

  @party.filter(who => theories.any(theory => theory.holder == who))
}

// One way that the evening could have gone from some chamber onward. Nobody collides twice on a
// level, so it remembers who has fallen on the level that it's still climbing.
data Theory { holder: Gatherer, has_fallen: [Bool; cast_size] = [false; cast_size] }

const cast_size = Gatherer.all.size

fn Evidence.theories(self, chamber: Int, end: Int, carrier: Gatherer) -> Set<Theory> {
  require 0 <= chamber <= end <= @cave.chambers.size
  claim every evening: Evening {
    if @fits(evening) and evening.holder_before(end) == carrier {
      result.keys().any(theory => theory.follows(evening, @cave, chamber))
    }
  }

  if chamber == end { return Set.of([Theory { holder: carrier }]) }

  later = @theories(chamber + 1, end, carrier).keys()
  theories = extend(later, @explanations(chamber), @cave.is_highest_on_level(chamber))
  prove every evening: Evening {
    if @fits(evening) and evening.holder_before(end) == carrier {
      theories.keys().any(theory => theory.follows(evening, @cave, chamber))
    }
  } by {
    if later.first_where(theory => theory.follows(evening, @cave, chamber + 1)) is some(theory) {
      still_follows(self, evening, chamber, theory)
      prove theories.has(
        theory.back_through(evening.collisions[chamber], @cave.is_highest_on_level(chamber))
      )
    }
  }

  theories
}

// Takes each theory back through each collision that it allows.
fn extend(theories: [Theory], collisions: [Collision], leaves_level: Bool) -> Set<Theory> {
  claim every theory in theories {
    every collision in collisions {
      if theory.allows(collision) { result.has(theory.back_through(collision, leaves_level)) }
    }
  }

  Set.of(theories.flat_map(theory => {
    collisions
      .filter(collision => theory.allows(collision))
      .map(collision => theory.back_through(collision, leaves_level))
  }))
}

fn Theory.allows(self, collision: Collision) -> Bool {
  not @has_fallen[Int(collision.first)] and not @has_fallen[Int(collision.second)]
}

fn Theory.back_through(self, collision: Collision, leaves_level: Bool) -> Theory {
  holder = collision.passes_on(@holder)
  if leaves_level { return Theory { holder } }

  var has_fallen = @has_fallen
  has_fallen[Int(collision.first)] = true
  has_fallen[Int(collision.second)] = true
  Theory { holder, has_fallen }
}

// Says whether a theory has the true holder before a chamber, and allows what really happened on
// the rest of its level.
spec fn Theory.follows(self, evening: Evening, cave: Cave, chamber: Int) -> Bool {
  0 <= chamber <= evening.collisions.size == cave.chambers.size
    and @holder == evening.holder_before(chamber)
    and every higher in 0..chamber {
      if cave.chambers[higher].level == cave.chambers[chamber - 1].level {
        @allows(evening.collisions[higher])
      }
    }
}

// The true theory is never thrown away.
proof fn still_follows(evidence: Evidence, evening: Evening, chamber: Int, theory: Theory) {
  require 0 <= chamber < evening.collisions.size
  require evidence.fits(evening), theory.follows(evening, evidence.cave, chamber + 1)
  claim theory.allows(evening.collisions[chamber])
  claim theory.back_through(evening.collisions[chamber], evidence.cave.is_highest_on_level(chamber))
    .follows(evening, evidence.cave, chamber)

  carry_one_more(evening.collisions, evening.picker, chamber)
}

// The bucket never leaves the party.
proof fn stays_in_party(evidence: Evidence, evening: Evening, chamber: Int) {
  require 0 <= chamber <= evening.collisions.size, evidence.fits(evening)
  claim evidence.party.has(evening.holder_before(chamber))

  if chamber > 0 {
    stays_in_party(evidence, evening, chamber - 1)
    carry_one_more(evening.collisions, evening.picker, chamber - 1)
  }
}
