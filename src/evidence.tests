import ./cave { Tide }
import ./mystery
import ./samples { could_have_met, no_clues, pairs_that_fit, small_evening, wanderings }

fn after_searching(searches: [(Int, Spot)]) -> Evidence {
  var evidence = no_clues()
  for (chamber, spot) in searches {
    marks = small_evening().collisions[chamber].marks(spot)
    evidence.clues.push(Clue { chamber, spot, marks })
  }

  evidence
}

expect no_clues().suspects() == no_clues().party

test "the bucket is traced back one level at a time" {
  expect after_searching([(3, :pool)]).holders_before(2) == [:edgar]
  expect after_searching([(3, :pool), (0, :wall)]).suspects() == [:agatha, :barnaby, :cosmo]
  expect after_searching([(3, :pool), (0, :wall), (0, :floor)]).suspects() == [:agatha]
}

test "someone who is in neither collision on a level keeps their bucket" {
  evidence = Evidence { ..after_searching([(3, :pool), (2, :wall)]), bringer: :hester }
  expect evidence.holders_before(2) == [:hester]
}

test "someone who collided elsewhere on the level is ruled out" {
  // The Library's marks fit Edgar with Agatha, Barnaby or Cosmo. The Chapel accounts for Cosmo.
  evidence = after_searching([(3, :pool), (0, :wall), (1, :wall), (1, :floor)])
  expect evidence.suspects() == [:agatha, :barnaby]
}

// Tries every evening that five people could have in the small cave, swapping real buckets.
fn suspects_by_trying_everything(evidence: Evidence) -> List<Gatherer> {
  var pickers = Set<Gatherer>()
  lower_levels = levels_that_fit(evidence, 2)
  for upper in levels_that_fit(evidence, 0) {
    for lower in lower_levels {
      var buckets = Gatherer.all.list()
      for (one, other) in upper + lower { buckets.swap(Int(one), Int(other)) }
      pickers.add(buckets[Int(evidence.bringer)])
    }
  }

  Gatherer.all.filter(who => pickers.has(who))
}

fn levels_that_fit(evidence: Evidence, first_chamber: Int) -> List<List<(Gatherer, Gatherer)>> {
  clues = evidence.clues
  pairs = evidence.party.flat_map(one => evidence.party.map(other => (one, other)))
  var levels = List<List<(Gatherer, Gatherer)>>()
  for (a, b) in pairs.filter(pair => could_have_met(pair.0, pair.1, first_chamber, clues)) {
    for (c, d) in pairs.filter(pair => could_have_met(pair.0, pair.1, first_chamber + 1, clues)) {
      if Set.of([a, b, c, d]).size == 4 { levels.push([(a, b), (c, d)]) }
    }
  }

  levels
}

type SmallChamber = Int where 0 <= it < 4

test "the suspects are exactly those whom some evening would fit" (
  searches: List<(SmallChamber, Spot)>,
  bringer: u8,
) {
  var evidence = after_searching(searches.map(((chamber, spot)) => (Int(chamber), spot)))
  evidence.bringer = evidence.party[Int(bringer) % 5]
  expect evidence.suspects() == suspects_by_trying_everything(evidence)
}

test "two spots can fit two pairs, until the third or another chamber rules one out" {
  // The Library's floor and pool fit Agatha with Edgar, or Gus with Hester.
  party = no_clues().party + [:gus]
  searches: List<(Int, Spot)> = [(0, :floor), (0, :pool)]
  expect Evidence { ..after_searching(searches), party }.possible_pairs(0)
    == [Collision(:agatha, :edgar), Collision(:gus, :hester)]

  // The Chapel's wall shows a saucepan, so Gus or Hester was there.
  wall = (each(0, 1), Spot.wall)
  expect Evidence { ..after_searching(searches + [wall]), party }.possible_pairs(0)
    == [Collision(:agatha, :edgar)]
}

test "the possible pairs are those in some casting of the level, in the cast's order" {
  set_time_limit(120s)
  number = each(1..=3)
  dealt = mystery.deal(each(Tide.all), number)
  end = wanderings(dealt, number).last() else panic("a trip has a start")
  for chamber in dealt.cave.numbers() {
    expect end.evidence.possible_pairs(chamber) == pairs_that_fit(end.evidence, chamber)
  }
}
