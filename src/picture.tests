import random
import ./cast { Gatherer }
import ./cave { Tide }
import ./evidence { Clue }
import ./mystery
import ./replay
import ./samples { after, no_clues, pairs_that_fit, true_note }

test "a picture waits for every spot, even if the pair is already plain" {
  actions: List<descent.Action> = [:climb_down, :search(:pool), :search(:wall)]
  expect after(actions).evidence.possible_pairs(3).size == 1
  expect tell(none, after(actions)) == "You can't picture the Ballroom yet."
  expect tell(none, after(actions + [:search(:floor)]))
    == "In the Ballroom, Cosmo runs into Edgar. They waltz three full turns, dip, and sit down hard."
}

expect tell(none, after([])) is none
expect tell(4, after([:climb_down])) is none  // The small cave has chambers 0 to 3.

test "three spots are always enough, whoever fell" {
  first = each(Gatherer.all[..Gatherer.all.size - 1])
  fallen = Collision(first, each(Gatherer.all[Int(first) + 1..]))
  clues = Spot.all.map(spot => Clue { chamber: 0, spot, marks: fallen.marks(spot) })
  expect pictured(Evidence { ..no_clues(), party: Gatherer.all.list(), clues }, 0)
    == :settled(fallen)
}

// The clues come in any order, and there are more of them than the tide would allow.
test "a searched chamber is pictured as in the replay if one pair fits, and else lists the pairs" {
  set_time_limit(120s)
  number = each(1..=4)
  dealt = mystery.deal(each(Tide.all), number)
  cave = dealt.cave
  scenes = replay.tell(cave, dealt.evening).filter(paragraph => paragraph.starts_with("THE "))
  var searches = cave.numbers().flat_map(n => Spot.all.map(spot => (n, spot)))
  var evidence = dealt.briefing(), rng = random.new(number)
  rng.shuffle(edit searches)
  for (chamber, spot) in searches {
    if cave.chambers[chamber].room.spoiled == spot { continue }
    evidence.clues.push(Clue {
      chamber,
      spot,
      marks: dealt.evening.collisions[chamber].marks(spot),
    })

    player = Descent(evidence)
    for n in cave.row(cave.chambers[chamber].level) {
      room = cave.chambers[n].room
      told = tell(n, player) else panic("the chamber is in this cave")
      is_searched = Spot.all.all(place => true_note(dealt, player, n, place) != "not searched")
      if not is_searched {
        expect told == "You can't picture the {room.title} yet."
        continue
      }

      pairs = pairs_that_fit(evidence, n)
      if pairs.size == 1 {
        names = Gatherer.all.map(who => who.title).filter(name => scenes[n].contains(name))
        landing = pratfalls.landing(room)
        expect told == "In the {room.title}, {names.join(" runs into ")}. {landing}"
        expect scenes[n].ends_with(landing) and not told.contains("bucket")
      } else {
        (reason, some(listed)) = told.cut_text(" It could be ") else panic("the pairs are listed")
        expect reason
          == "The {room.title} has no more to show, and your clues don't settle who fell there."
        expect listed
          == pairs.map(pair => "{pair.first.title} with {pair.second.title}").join(", or ") + "."
        expect pairs.has(dealt.evening.collisions[n])
      }
    }
  }
}
