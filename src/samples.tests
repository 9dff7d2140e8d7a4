// A small case that's written out by hand, trips through dealt ones, and slow models of what the
// clues allow, for the tests of several modules.
import random
import ./cast { Gatherer, Spot }
import ./cave { Cave, Chamber }
import ./descent { Action, Descent }
import ./detective
import ./evening { Collision, Evening }
import ./evidence { Clue, Evidence }
import ./mystery { Mystery }

// Each chamber's number and last dry minute:
//
//   Chapel (1, 23) --- Library (0, 29)
//         |                  |
//   Pantry (2, 17) --- Ballroom (3, 11)
pub fn small_cave() -> Cave {
  Cave {
    tide: :neap,
    chambers: [
      Chamber { room: :library, level: 0, column: 1, has_climb: false },
      Chamber { room: :chapel, level: 0, column: 0, has_climb: false },
      Chamber { room: :pantry, level: 1, column: 0, has_climb: true },
      Chamber { room: :ballroom, level: 1, column: 1, has_climb: true },
    ],
  }
}

// The bucket goes from Agatha to Edgar in the Library, and on to Cosmo in the Ballroom.
pub fn small_evening() -> Evening {
  Evening {
    picker: :agatha,
    collisions: [
      Collision(:agatha, :edgar),
      Collision(:cosmo, :hester),
      Collision(:agatha, :barnaby),
      Collision(:cosmo, :edgar),
    ],
  }
}

pub fn no_clues() -> Evidence {
  Evidence {
    cave: small_cave(),
    party: [:agatha, :barnaby, :cosmo, :edgar, :hester],
    bringer: :cosmo,
  }
}

pub fn small_mystery() -> Mystery {
  Mystery { cave: small_cave(), party: no_clues().party, evening: small_evening() }
}

pub fn after(actions: [Action]) -> Descent {
  var descent = Descent(no_clues())
  for action in actions { _ = descent.act(action, small_evening()) }
  descent
}

pub fn next_action(descent: Descent) -> Action? { detective.hint(descent).advice()?.steps.first() }

// What a player types who lets level 3 of ordinary case 71 get away, and is left with two suspects.
pub const astray_in_case_71 = [
  "down, search wall, search floor, search pool, go boudoir, search wall, search floor",
  "go bakery, search wall, search pool, go theatre, search wall, search floor, go alley",
  "search wall, go sauna, search floor, go alley, search floor, go gullet, search wall",
  "go chapel, search wall, search floor, go organ, search pool, go scullery, search floor",
  "go laundry, search wall, search pool, go scullery, search pool",
].join(", ")

// Returns each state of an aimless trip, from the hole to being hauled out. It mostly leaves a
// chamber in time, so that it sees the upper levels and the late floods too.
pub fn wanderings(dealt: Mystery, seed: Int) -> List<Descent> {
  var rng = random.new(seed), descent = Descent(dealt.briefing())
  var states: List<Descent> = [descent]
  _ = descent.act(:climb_down, dealt.evening)
  states.push(descent)
  while descent.whereabouts is :inside(here) {
    is_wet = (descent.minutes_left(here) else 0) < 2
    action: Action = match rng.below(10) {
      0 => :wait
      1..=6 if not is_wet => :search(Spot.all[rng.below(3)])
      else => :walk((here + rng.between(-3, 2)).clamp(0, dealt.cave.lowest()))
    }

    if descent.act(action, dealt.evening) is not :refused(_) { states.push(descent) }
  }

  states
}

// Says whether two people would have left the marks that have been found in a chamber. The models
// check the game's reasoning, so this doesn't use `Collision.marks`.
pub fn could_have_met(one: Gatherer, other: Gatherer, chamber: Int, clues: [Clue]) -> Bool {
  one != other and clues.filter(clue => clue.chamber == chamber).all(clue => {
    Set.of([one.quirk(clue.spot), other.quirk(clue.spot)])
      == Set.of([clue.marks.first, clue.marks.second])
  })
}

// Returns every way to fill these chambers with different people who would leave the clues' marks.
// Such a casting has a pair for each chamber, in the same order.
pub fn castings(party: [Gatherer], chambers: [Int], clues: [Clue]) -> List<List<Collision>> {
  chamber = chambers.first() else return [[]]
  var found = List<List<Collision>>()
  for i, one in party {
    for other in party[i + 1..] {
      if not could_have_met(one, other, chamber, clues) { continue }
      for rest in castings(party.filter(who => who != one and who != other), chambers[1..], clues) {
        found.push([Collision(one, other)] + rest)
      }
    }
  }

  found
}

// Returns whom someone swaps buckets with in a casting, or themselves if they miss everybody. It
// keeps clear of `Collision.passes_on`, which it helps to check.
pub fn swapped(casting: [Collision], who: Gatherer) -> Gatherer {
  for pair in casting {
    if pair.first == who { return pair.second }
    if pair.second == who { return pair.first }
  }

  who
}

// Returns every pair who could have fallen in a chamber, by trying every casting of its level. They
// come in the cast's order, by first person and then second.
pub fn pairs_that_fit(evidence: Evidence, chamber: Int) -> List<Collision> {
  row = evidence.cave.row(evidence.cave.chambers[chamber].level)
  at = row.find(chamber) else panic("a chamber is on its own level")
  ways = castings(evidence.party, row, evidence.clues)
  Set.of(ways.map(casting => casting[at]))
    .keys()
    .sorted_by(pair => (Int(pair.first), Int(pair.second)))
}

// Returns every journey that the bucket could have made, by trying every casting of every level. A
// journey has who carried it into each level, from the top, and then who came up with it.
pub fn journeys(evidence: Evidence) -> List<List<Gatherer>> {
  var found: List<List<Gatherer>> = [[evidence.bringer]]
  for level in reverse 0..=evidence.cave.chambers[evidence.cave.lowest()].level {
    ways = castings(evidence.party, evidence.cave.row(level), evidence.clues)
    sources =
      Map.of(evidence.party, who => (who, Set.of(ways.map(casting => swapped(casting, who)))))
    found = found.flat_map(rest => sources[rest[0]].keys().map(who => [who] + rest))
  }

  found
}

// Returns what the player should be told of a spot, going by who really fell there.
pub fn true_note(dealt: Mystery, descent: Descent, chamber: Int, spot: Spot) -> Text {
  if dealt.cave.chambers[chamber].room.spoiled == spot { return "spoiled" }
  if not descent.evidence.clues.any(clue => clue.chamber == chamber and clue.spot == spot) {
    return "not searched"
  }

  collision = dealt.evening.collisions[chamber]
  quirks = [collision.first.quirk(spot), collision.second.quirk(spot)]
  quirks.sorted_by(quirk => Int(quirk)).map(quirk => quirk.label).join(" + ")
}

// Returns the cells of each line of a table, which are at least two spaces apart.
pub fn cells(table_text: Str) -> List<List<Text>> {
  table_text.lines().map(line => {
    line.split_text("  ").map(cell => "{cell.trim()}").filter(cell => not cell.is_empty())
  })
}
