import random { Rng }
import ./cave { Tide }
import ./evidence { Clue }
import ./mystery { Mystery }
import ./rooms { Room }
import ./samples { after, castings, cells, could_have_met, next_action, swapped, wanderings }

test "thinking about someone says where they were, might have been and weren't" {
  descent = after([:climb_down, :search(:pool), :walk(2), :search(:wall), :walk(0), :search(:wall)])
  expect think_about(:edgar, descent.evidence)[1].lines() == [
    "  Level 2  Ballroom   YES, with Cosmo",
    "  Level 2  Pantry     no: the wall shows no bobble hat",
    "  Level 1  Library    YES, with Agatha, Barnaby or Cosmo",
  ]
  expect think_about(:agatha, descent.evidence)[1].lines() == [
    "  Level 2  Ballroom   no: the pool shows no sandwich",
    "  Level 2  Pantry     maybe, with Barnaby or Cosmo",
    "  Level 1  Library    maybe, with Edgar",
  ]
}

test "someone whose marks are all there is ruled out if nobody could be the other" {
  // Barnaby has a braid and clogs, but nobody in the party has a bobble hat and one boot.
  descent = after([:climb_down, :walk(0), :search(:wall), :search(:floor)])
  expect alibi(:barnaby, descent.evidence, 0) == "no: nobody could have left the other marks"
}

test "a hint traces the bucket as far as it's certain" {
  expect hint(after([]))
    == ["Cosmo carried the bucket out of level 2. Who carried it in?", "  Try: DOWN"]
  expect hint(after([:climb_down, :search(:pool)]))
    == ["Edgar carried the bucket out of level 1. Who carried it in?", "  Try: GO LIBRARY"]
}

test "a hint admits it when the clues are gone" {
  actions: List<Action> = [:climb_down, :search(:pool), :walk(0), :search(:wall)]
  expect hint(after(actions + List.filled(30, Action.wait)))[0]
    .ends_with("Agatha, Barnaby or Cosmo.")
}

// Returns the player now, and after each step that the detective advises.
fn advised_trip(dealt: Mystery, start: Descent) -> List<Descent> {
  var descent = copy start, stops: List<Descent> = [start]
  while next_action(descent) is some(action) {
    expect descent.act(action, dealt.evening) is :arrived | :found(_)
    stops.push(descent)
  }

  stops
}

// Returns each hint that a player gets, who takes these actions and then does as they're told.
fn hints_after(dealt: Mystery, actions: [Action]) -> List<List<Text>> {
  var descent = Descent(dealt.briefing())
  for action in actions { _ = descent.act(action, dealt.evening) }
  advised_trip(dealt, descent).map(stop => hint(stop))
}

const whole_first_chamber: List<Action> = [
  :climb_down,
  :search(:wall),
  :search(:floor),
  :search(:pool),
]

test "when level 3 of case 71 gets away, the hints lead on to two suspects" {
  hints = hints_after(mystery.deal(:ordinary, 71), whole_first_chamber)
  lost = "Edgar carried the bucket out of level 3. Who carried it in is past settling now,"
  expect hints[hints.size - 1]
    == ["{lost} so you'll have to gamble. So far, the picker could be Edgar or Hester."]

  everyone = "So far, the picker could be Agatha, Cosmo, Edgar, Fenna, Gus, Hester or Ivo."
  expect hints[15] == [
    "{lost} but more clues may shorten the list. {everyone} Follow Edgar on level 2.",
    "  Try: GO GULLET",
  ]
}

test "when anyone could have carried the bucket into a lost level, a hint says to gamble" {
  dealt = mystery.deal(:spring, 217)
  searches: List<Action> = [
    :climb_down,
    :search(:pool),
    walk_to(dealt, :pantry),
    :search(:wall),
    :search(:floor),
  ]
  lost = "Agatha carried the bucket out of level 5. Who carried it in is past settling now,"
  everyone = "Agatha, Barnaby, Cosmo, Dorrit, Edgar, Fenna, Gus or Ivo"
  expect hints_after(dealt, searches + List.filled(6, Action.wait))
    == [["{lost} so you'll have to gamble. So far, the picker could be {everyone}."]]
}

test "the hints stop leading on once the list is as short as a lost level allows" {
  dealt = mystery.deal(:neap, 7)
  actions = [Action.climb_down]
    + List.filled(8, Action.wait)
    + [Action.search(:wall), walk_to(dealt, :cloakroom), :search(:wall), :search(:pool)]
    + [walk_to(dealt, :bakery), :search(:wall), :search(:pool), walk_to(dealt, :armoury)]
  lost = "Edgar carried the bucket out of level 3. Who carried it in is past settling now,"
  five = "So far, the picker could be Barnaby, Dorrit, Edgar, Gus or Hester."
  four = "So far, the picker could be Barnaby, Dorrit, Edgar or Hester."
  expect hints_after(dealt, actions) == [
    [
      "{lost} but more clues may shorten the list. {five} Follow Barnaby on level 1.",
      "  Try: SEARCH WALL",
    ],
    ["{lost} so you'll have to gamble. {four}"],
  ]
}

fn walk_to(dealt: Mystery, room: Room) -> Action {
  at = dealt.cave.chambers.find_where(chamber => chamber.room == room)
  :walk(at else panic("the room is in this cave"))
}

// Sums up the hints that lead on uphill, with a line for each person who is followed.
fn uphill_steps(hints: [List<Text>]) -> List<Text> {
  var lines = List<Text>(), followed = ""
  for told in hints {
    (_, some(whom)) = told[0].cut_text("Follow ") else continue
    step = told[1].trim_prefix("  Try: ").lower_ascii()
    if whom == followed {
      lines[lines.size - 1].add(", {step}")
    } else {
      lines.push("{whom.trim_suffix(".")}: {step}")
    }

    followed = whom
  }

  lines
}

test "the steps uphill are those of a hint that knew who had the bucket" {
  set_time_limit(120s)
  expect uphill_steps(hints_after(mystery.deal(:ordinary, 71), whole_first_chamber)) == [
    "Edgar on level 2: go gullet, search wall, go chapel, search wall, search floor",
    "Ivo on level 2: go organ, search pool",
    "Cosmo on level 1: go scullery, search floor, go laundry, search wall, search pool",
    "Gus on level 1: go scullery, search pool",
  ]

  dawdling = whole_first_chamber + [:wait, :wait, :wait]
  late = hints_after(mystery.deal(:ordinary, 3), dawdling)
  expect late[late.size - 1][0].ends_with("gamble. So far, the picker could be Barnaby or Hester.")
  expect uphill_steps(late) == [
    "Dorrit on level 2: go bakery, search wall, search pool, go ballroom, search wall, go pantry, search wall, search floor",
    "Dorrit on level 1: go aquarium, search wall, search floor, go scullery, search floor, search pool",
  ]

  hopeless = hints_after(mystery.deal(:spring, 8), whole_first_chamber)
  everyone = "Agatha, Barnaby, Cosmo, Dorrit, Edgar, Fenna, Gus or Hester"
  expect hopeless[hopeless.size - 1][0].ends_with("gamble. So far, the picker could be {everyone}.")
  expect uphill_steps(hopeless) == [
    "Agatha on level 4: go laundry, search wall, search pool",
    "Edgar on level 4: go sauna, search floor, search pool",
    "Barnaby on level 3: go alley, search pool, go scullery, search pool, search floor",
  ]
}

test "thinking says no, maybe and YES just when the marks do" (tide: Tide, number: Int) {
  set_time_limit(120s)
  dealt = mystery.deal(tide, number)
  states = wanderings(dealt, number)
  evidence = states[states.size - 1].evidence
  searched = Set.of(evidence.clues.map(clue => clue.chamber)).keys().sorted().reversed()
  if searched.is_empty() { return }

  for who in dealt.party {
    rows = cells(think_about(who, evidence)[1])
    expect rows.size == searched.size
    for at, n in searched {
      expect rows[at][..2] == ["Level {n / tide.width + 1}", "{dealt.cave.chambers[n].room.title}"]
      others = dealt.party.filter(other => other != who)
      partners = others.filter(other => could_have_met(who, other, n, evidence.clues))
      is_needed = not others.any(a => others.any(b => could_have_met(a, b, n, evidence.clues)))
      verdict = rows[at][2]
      expect verdict.starts_with("no: ") == partners.is_empty()
      expect verdict.starts_with("YES") == is_needed
      expect Gatherer.all.filter(named => verdict.contains(named.title)) == partners
    }
  }
}

// Adds the clue of every spot that the player could still get to and search.
fn with_all_in_reach(dealt: Mystery, descent: Descent) -> Evidence {
  var evidence = descent.evidence
  for chamber in dealt.cave.numbers() {
    for spot in Spot.all {
      var scout = copy descent
      _ = scout.act(:walk(chamber), dealt.evening)
      if scout.act(:search(spot), dealt.evening) is :found(clue) { evidence.clues.push(clue) }
    }
  }

  evidence
}

test "however the player has strayed, a hint is true and safe to follow" (tide: Tide, number: Int) {
  set_time_limit(120s)
  dealt = mystery.deal(tide, number)
  for descent in wanderings(dealt, number) {
    told = hint(descent)
    :tracing(level, _) = detective.progress(descent.evidence) else {
      expect told[1] == "  Try: NAME {dealt.evening.picker.title.upper_ascii()}"
      continue
    }

    carrier = dealt.evening.holder_before((level + 1) * tide.width)
    expect told[0].starts_with("{carrier.title} carried the bucket out of level {level + 1}.")
    if next_action(descent) is some(action) {
      var follower = copy descent
      expect follower.act(action, dealt.evening) is :arrived | :found(_)
    } else {
      (_, some(gamble)) = told[0].cut_text("past settling") else panic("the hint admits it")
      expect Gatherer.all.filter(who => gamble.contains(who.title)) == descent.evidence.suspects()
      expect gamble.contains(dealt.evening.picker.title)
      expect detective.progress(with_all_in_reach(dealt, descent)) == :tracing(level, carrier)
    }
  }
}

// Returns a trip that's aimless at first, and follows the hints from some point on.
fn strayed_trip(dealt: Mystery, seed: Int, edit rng: Rng) -> List<Descent> {
  states = wanderings(dealt, seed)
  advised_trip(dealt, states[rng.below(states.size)])
}

// Returns a case with other collisions, which would have left the same clues so far.
fn lookalike(dealt: Mystery, clues: [Clue], edit rng: Rng) -> Mystery {
  var other = copy dealt
  for level in 0..dealt.cave.tide.levels {
    row = dealt.cave.row(level)
    casting = rng.choice(castings(dealt.party, row, clues)) else panic("the true one fits")
    for at, n in row { other.evening.collisions[n] = casting[at] }
  }

  other
}

// Returns the fewest suspects that the clues in reach could leave, by trying everything that they
// might show.
fn fewest_suspects_in_reach(dealt: Mystery, descent: Descent) -> Int {
  searches = with_all_in_reach(dealt, descent).clues
  var lists: List<List<Gatherer>> = [[descent.evidence.bringer]]
  for level in reverse 0..dealt.cave.tide.levels {
    row = dealt.cave.row(level)
    findings = castings(dealt.party, row, descent.evidence.clues).group_by(casting => {
      searches.filter_map(search => row.find(search.chamber)
        .map(at => { casting[at].marks(search.spot) }))
    })

    var earlier = Set<List<Gatherer>>()
    for _, ways in findings {
      for carriers in lists {
        earlier.add(dealt.party.filter(who => ways.any(way => carriers.has(swapped(way, who)))))
      }
    }

    lists = earlier.keys()
  }

  lists.map(list => list.size).min() else panic("the true evening fits")
}

test "a hint only says to gamble when no clues in reach could shorten the list" (
  tide: Tide,
  number: Int,
) {
  set_time_limit(120s)
  dealt = mystery.deal(tide, number)
  var rng = random.new(number)
  stops = strayed_trip(dealt, number, edit rng)
  end = stops[stops.size - 1]
  suspects = end.evidence.suspects()
  expect hint(end)[0].contains("gamble") == (suspects.size > 1)
  for possible in [dealt, lookalike(dealt, end.evidence.clues, edit rng)] {
    expect with_all_in_reach(possible, end).suspects() == suspects
  }

  expect fewest_suspects_in_reach(dealt, end) == suspects.size
}

// The test above only has time for a few drawn trips, so this tries many more.
test "the first gamble of an aimless trip is never too early" {
  set_time_limit(120s)
  (tide, count) = each((Tide.neap, 60), (Tide.ordinary, 10), (Tide.spring, 3))
  for number in 1..=count {
    dealt = mystery.deal(tide, number)
    states = wanderings(dealt, number)
    stuck = states.first_where(descent => hint(descent)[0].contains("gamble")) else continue
    expect fewest_suspects_in_reach(dealt, stuck) == stuck.evidence.suspects().size
  }
}

test "a hint only leads on if knowing all that happened ahead would shorten the list" (
  tide: Tide,
  number: Int,
) {
  set_time_limit(120s)
  dealt = mystery.deal(tide, number)
  var rng = random.new(number)
  for descent in strayed_trip(dealt, number, edit rng) {
    advised = detective.hint(descent).advice() else continue
    var all_knowing = copy descent.evidence
    for chamber in 0..(advised.level + 1) * tide.width {
      fallen = dealt.evening.collisions[chamber]
      all_knowing.clues += Spot.all.map(spot => Clue { chamber, spot, marks: fallen.marks(spot) })
    }

    expect all_knowing.suspects().size < descent.evidence.suspects().size
  }
}

// Says whether the player could get to a spot in this chamber and search it, without knowing
// already what it would show.
fn has_news_in_reach(dealt: Mystery, descent: Descent, chamber: Int) -> Bool {
  pairs = castings(dealt.party, [chamber], descent.evidence.clues)
  Spot.all.any(spot => {
    var scout = copy descent
    _ = scout.act(:walk(chamber), dealt.evening)
    scout.whereabouts == :inside(chamber)
      and scout.act(:search(spot), dealt.evening) is :found(clue)
      and castings(dealt.party, [chamber], descent.evidence.clues + [clue]) != pairs
  })
}

// Finds the lowest level with someone open and news in reach, and its first open person, by trying
// every way that each level could have gone. There's nobody to follow if there are no more suspects
// than people who may have carried the bucket out of that level.
fn whom_to_follow(dealt: Mystery, descent: Descent) -> (Int, Gatherer)? {
  var carriers: List<Gatherer> = [descent.evidence.bringer]
  var followed: (Int, Gatherer)? = none, carriers_out = 0
  for level in reverse 0..dealt.cave.tide.levels {
    row = dealt.cave.row(level)
    ways = castings(dealt.party, row, descent.evidence.clues)
    sources = carriers.map(who => Set.of(ways.map(casting => swapped(casting, who))))
    if followed is none
        and sources.find_where(people => people.size > 1) is some(at)
        and row.any(n => has_news_in_reach(dealt, descent, n)) {
      followed = (level, carriers[at])
      carriers_out = carriers.size
    }

    carriers = Gatherer.all.filter(who => sources.any(people => people.has(who)))
  }

  if carriers.size > carriers_out { followed } else { none }
}

test "past a lost level, a hint follows the first open person on the lowest level in reach" (
  tide: Tide,
  number: Int,
) {
  set_time_limit(120s)
  dealt = mystery.deal(tide, number)
  var rng = random.new(number)
  stops = strayed_trip(dealt, number, edit rng)
  descent = stops[rng.below(stops.size)]
  :tracing(certain, holder) = detective.progress(descent.evidence) else return
  :inside(here) = descent.whereabouts else return

  told = hint(descent)
  known = "{holder.title} carried the bucket out of level {certain + 1}."
  lost = "{known} Who carried it in is past settling now,"
  list = "So far, the picker could be {any_of(descent.evidence.suspects())}."
  (level, who) = whom_to_follow(dealt, descent) else {
    expect told == ["{lost} so you'll have to gamble. {list}"]
    return
  }

  expect told[0]
    == if level == certain {
      "{known} Who carried it in?"
    } else {
      "{lost} but more clues may shorten the list. {list} Follow {who.title} on level {level + 1}."
    }

  action = next_action(descent) else panic("there's a step to take")
  chamber = if action is :walk(there) { there } else { here }
  expect dealt.cave.chambers[chamber].level == level and has_news_in_reach(dealt, descent, chamber)
}
