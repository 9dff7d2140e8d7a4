import random
import ./cave { Tide }
import ./mystery
import ./samples { after, journeys, no_clues, wanderings }
import ./descent

test "a jot is possible until the clues prove it or rule it out" {
  expect judge(1, each(no_clues().party), Map(), no_clues()) == :possible

  evidence = after([:climb_down, :search(:pool)]).evidence
  who = each(evidence.party)
  expect judge(1, who, Map(), evidence) == if who == :edgar { :proved } else { :ruled_out }
}

test "a jot can be ruled out by elimination" {
  // The Library's wall fits Edgar with Cosmo, but the Chapel accounts for Cosmo.
  actions: List<descent.Action> = [:climb_down, :search(:pool), :walk(0), :search(:wall)]
  expect judge(0, :cosmo, Map(), after(actions).evidence) == :possible
  expect judge(
    0,
    :cosmo,
    Map(),
    after(actions + [:walk(1), :search(:wall), :search(:floor)]).evidence,
  ) == :ruled_out
}

test "a jot clashes with a lower one that it can't be true with, and never with a higher one" {
  // Edgar met Agatha on the top level, but who carried the bucket out of it is open.
  evidence = after([:climb_down, :walk(0), :search(:wall), :search(:floor)]).evidence
  jots: Jots = Map.of_pairs([(1, Gatherer.edgar), (0, Gatherer.barnaby)])
  expect judge(0, :barnaby, jots, evidence) == :clashes(1)
  expect judge(0, :agatha, jots, evidence) == :possible
  expect judge(1, :edgar, jots, evidence) == :possible
}

// Follows README.md's table for the trail, given every journey that the bucket could have made.
fn judge_by_journeys(level: Int, jots: Jots, ways: [List<Gatherer>]) -> Standing {
  if not ways.any(way => way[level] == jots[level]) { return :ruled_out }
  if ways.all(way => way[level] == jots[level]) { return :proved }

  standing = jots.keys().filter(n => n > level and ways.any(way => way[n] == jots[n]))
  lower = standing.min() else return :possible
  are_both_true = ways.any(way => way[level] == jots[level] and way[lower] == jots[lower])
  if are_both_true { :possible } else { :clashes(lower) }
}

test "each jot is judged as it would be by trying every journey" {
  set_time_limit(120s)
  tide = each(Tide.all)
  var seen = Set<Standing>()
  for number in 1..=12 {
    dealt = mystery.deal(tide, number)
    var rng = random.new(number)
    states = wanderings(dealt, number)
    evidence = states[states.size - 1].evidence
    ways = journeys(evidence)
    for _ in 0..8 {
      // Each jot is missing, or anyone at all, or from a journey of its own.
      var jots = Jots()
      for level in 0..tide.levels {
        match rng.below(4) {
          0 => {}
          1 => jots[level] = dealt.party[rng.below(dealt.party.size)]
          else => jots[level] = ways[rng.below(ways.size)][level]
        }
      }

      for level, who in jots {
        standing = judge(level, who, jots, evidence)
        expect standing == judge_by_journeys(level, jots, ways)
        seen.add(standing)
      }
    }
  }

  expect seen.has_all(Set.of([Standing.ruled_out, :proved, :possible]))
  expect seen.any(standing => standing is :clashes(_))
}
