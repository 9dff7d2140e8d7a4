import ./cast { Spot }
import ./evidence { Clue }
import ./samples { no_clues, small_cave, small_evening }

test "a case's number and tide decide the case" {
  tide = each(Tide.all)
  expect deal(tide, 7) == deal(tide, 7)
  expect deal(tide, 7) != deal(tide, 8)
}

test "each chamber has a collision, and nobody has two on a level" (tide: Tide, seed: Int) {
  var rng = random.new(seed)
  mystery = invent(tide, edit rng)
  expect Set.of(mystery.party).size == tide.party_size
  expect mystery.party.has(mystery.evening.picker)
  expect mystery.evening.collisions.size == mystery.cave.chambers.size
  for level in 0..tide.levels {
    fallen = mystery.cave.row(level).flat_map(n => {
      collision = mystery.evening.collisions[n]
      [collision.first, collision.second]
    })

    expect Set.of(fallen).size == 2 * tide.width
    expect fallen.all(who => mystery.party.has(who))
  }
}

test "a case is unfair if the clues that it needs are spoiled" {
  var mystery = Mystery { cave: small_cave(), party: no_clues().party, evening: small_evening() }
  expect mystery.is_fair()

  // Without the floors, Edgar could have met either Agatha or Cosmo on the top level.
  mystery.party = [:agatha, :barnaby, :cosmo, :edgar, :fenna, :hester]
  mystery.cave.chambers[0].room = :laundry
  mystery.cave.chambers[1].room = :bakery
  mystery.evening.collisions[1] = Collision(:barnaby, :hester)
  expect not mystery.is_fair()
}

// Returns every way to fill these chambers with different people who would leave the clues' marks.
fn castings(party: [Gatherer], chambers: [Int], clues: [Clue]) -> List<List<Gatherer>> {
  chamber = chambers.first() else return [[]]
  var found = List<List<Gatherer>>()
  for i, one in party {
    for other in party[i + 1..] {
      fits = clues.filter(clue => clue.chamber == chamber).all(clue => {
        Set.of([one.quirk(clue.spot), other.quirk(clue.spot)])
          == Set.of([clue.marks.first, clue.marks.second])
      })

      if not fits { continue }
      for rest in castings(party.filter(who => who != one and who != other), chambers[1..], clues) {
        found.push([one, other] + rest)
      }
    }
  }

  found
}

// Works downhill, unlike the game: whose bucket could have reached the bringer?
fn pickers_that_fit(mystery: Mystery, clues: [Clue]) -> List<Gatherer> {
  levels = List.filled_by(mystery.cave.tide.levels, level => {
    castings(mystery.party, mystery.cave.row(level), clues)
  })

  mystery.party.filter(picker => {
    var holders = Set.of([picker])
    for level in levels {
      holders = Set.of(holders.keys().flat_map(holder => level.map(casting => {
        if casting.find(holder) is some(at) { casting[at ^ 1] } else { holder }
      })))
    }

    holders.has(mystery.evening.bringer())
  })
}

test "the clues on the detective's route fit the picker and nobody else" {
  set_time_limit(120s)
  tide = each(Tide.all)
  mystery = deal(tide, each(1..=20))
  var descent = Descent(mystery.briefing())
  expect pickers_that_fit(mystery, []) == mystery.party
  while detective.next_action(descent) is some(action) { _ = descent.act(action, mystery.evening) }
  expect descent.whereabouts is :inside(_)
  expect pickers_that_fit(mystery, descent.evidence.clues) == [mystery.evening.picker]
}

test "on an ordinary or spring tide, there's no time to search everything" {
  cave = deal(each(Tide.ordinary, :spring), each(1..=10)).cave
  spots = cave.chambers.sum(chamber => Spot.all.count(spot => chamber.room.spoiled != spot))
  expect 2 * spots + cave.chambers.size > cave.last_dry_minute(0)
}

test "anyone may be the picker, even whoever brought the bucket up" {
  evenings = List.filled_by(100, number => deal(:neap, number).evening)
  expect Set.of(evenings.map(evening => evening.picker)).size == Gatherer.all.size
  expect evenings.any(evening => evening.picker == evening.bringer())
}
