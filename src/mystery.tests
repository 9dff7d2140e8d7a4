import codec
import sha256
import ./cast { Marks, Spot }
import ./descent { Action }
import ./evidence { Clue }
import ./samples { castings, next_action, small_mystery, swapped, wanderings }

test "a case's number and tide decide the case" {
  tide = each(Tide.all)
  expect deal(tide, 7) == deal(tide, 7)
  expect deal(tide, 7) != deal(tide, 8)
}

// Writes out all that makes a case what it is, and none of the game's wording.
fn Mystery.record(self) -> List<Text> {
  party = @party.map(who => who.name).join(" ")
  var lines: List<Text> = ["{@evening.picker.name} of {party}"]
  for n, chamber in @cave.chambers {
    collision = @evening.collisions[n]
    climb = if chamber.has_climb { " climb" } else { "" }
    spoiled = chamber.room.spoiled.map(spot => " no {spot.name}") else ""
    place = "{chamber.level},{chamber.column} {chamber.room.name}{climb}{spoiled}"
    lines.push("{place}: {collision.first.name} {collision.second.name}")
  }

  lines
}

// People have passed these numbers to their friends, so the next two tests aren't to be brought up
// to date. The dealing, the detective, the tides and the order of the tables all decide a case.
test "case 42 is the case that it has always been" {
  expect deal(:neap, 42).record() == [
    "fenna of agatha barnaby dorrit edgar fenna",
    "0,0 alley: barnaby fenna",
    "0,1 organ: agatha dorrit",
    "1,0 bakery climb no floor: agatha barnaby",
    "1,1 scullery no wall: dorrit fenna",
    "2,1 theatre climb: barnaby dorrit",
    "2,0 ballroom climb: agatha fenna",
  ]
}

// A change to the detective may throw back only a few cases, so it takes many to notice one.
test "no case number has started to give another case" {
  set_time_limit(120s)
  (tide, fingerprint) = each(
    (Tide.neap, "dc317193432a928f"),
    (Tide.ordinary, "777f15abc20e75ec"),
    (Tide.spring, "7a77343c8d95656a"),
  )
  expect fingerprint_of_cases(number => deal(tide, number)) == fingerprint
}

fn fingerprint_of_cases(case_of: fn(Int) -> Mystery) -> Text {
  numbers = List.filled_by(200, n => n + 1) + [0, -1, 99_999, Int.max_value(), Int.min_value()]
  records = numbers.flat_map(number => case_of(number).record())
  codec.hex(sha256.sha256(records.join("\n"))[..8])
}

// Returns the case that a number gave when only the first side of each toss-up had to win.
fn former_case(tide: Tide, number: Int) -> Mystery {
  var rng = random.stream(number, Int(tide))
  loop {
    mystery = invent(tide, edit rng)
    if mystery.is_lively()
        and mystery.after_hints(Descent(mystery.briefing())).evidence.suspects().size == 1 {
      return mystery
    }
  }
}

test "the former cases are those that were dealt before toss-ups counted" {
  set_time_limit(120s)
  (tide, fingerprint) = each(
    (Tide.neap, "dc317193432a928f"),
    (Tide.ordinary, "4663aea9cba3d517"),
    (Tide.spring, "35898fed8f110af5"),
  )
  expect fingerprint_of_cases(number => former_case(tide, number)) == fingerprint
}

// Each count is how many of the first 300 former cases a toss-up could lose, and was made apart
// from this dealer. No such case is dealt now, so if the counts match, no other case has changed.
test "a number only has a new case if a toss-up could lose its former one" {
  set_time_limit(120s)
  (tide, count) = each((Tide.neap, 0), (Tide.ordinary, 10), (Tide.spring, 67))
  numbers = List.filled_by(300, n => n + 1)
  expect numbers.count(number => deal(tide, number) != former_case(tide, number)) == count
}

test "each chamber has a collision, and nobody has two on a level" (tide: Tide, seed: Int) {
  var rng = random.new(seed)
  mystery = invent(tide, edit rng)
  expect Set.of(mystery.party).size == tide.party_size
  expect mystery.party.has(mystery.evening.picker)
  expect mystery.party.is_sorted_by(who => Int(who))  // So its order says nothing.
  expect mystery.evening.collisions.size == mystery.cave.chambers.size
  for level in 0..tide.levels {
    fallen = mystery.cave.row(level).flat_map(n => {
      collision = mystery.evening.collisions[n]
      [collision.first, collision.second]
    })

    expect Set.of(fallen).size == 2 * tide.width
    expect fallen.all(who => mystery.party.has(who))
  }
}

test "a case is unfair if the clues that it needs are spoiled" {
  var mystery = small_mystery()
  expect mystery.is_fair()

  // Without the floors, Edgar could have met either Agatha or Cosmo on the top level.
  mystery.party = [:agatha, :barnaby, :cosmo, :edgar, :fenna, :hester]
  mystery.cave.chambers[0].room = :laundry
  mystery.cave.chambers[1].room = :bakery
  mystery.evening.collisions[1] = Collision(:barnaby, :hester)
  expect not mystery.is_fair()
}

// Works downhill, unlike the game: whose bucket could have reached the bringer?
fn pickers_that_fit(mystery: Mystery, clues: [Clue]) -> List<Gatherer> {
  levels = List.filled_by(mystery.cave.tide.levels, level => {
    castings(mystery.party, mystery.cave.row(level), clues)
  })

  mystery.party.filter(picker => {
    var holders = Set.of([picker])
    for level in levels {
      holders =
        Set.of(holders.keys().flat_map(holder => level.map(casting => swapped(casting, holder))))
    }

    holders.has(mystery.evening.bringer())
  })
}

test "the clues on the detective's route fit the picker and nobody else" {
  set_time_limit(120s)
  tide = each(Tide.all)
  mystery = deal(tide, each(1..=20))
  var descent = Descent(mystery.briefing())
  expect pickers_that_fit(mystery, []) == mystery.party
  while next_action(descent) is some(action) { _ = descent.act(action, mystery.evening) }
  expect descent.whereabouts is :inside(_)
  expect pickers_that_fit(mystery, descent.evidence.clues) == [mystery.evening.picker]
}

// Returns the step that a hint gives, and if it's a search, that of each other spot here which
// would tell as much and where the mark of the person who is followed is just as rare.
fn toss_up(descent: Descent) -> List<Action> {
  advised = detective.hint(descent).advice() else return []
  (:search(hinted), :inside(here)) =
    (advised.steps[0], descent.whereabouts) else return [advised.steps[0]]
  evidence = descent.evidence
  sharers =
    Spot.all.map(spot => evidence.party.count(who => who.quirk(spot) == advised.who.quirk(spot)))
  pairs = castings(evidence.party, [here], evidence.clues).map(casting => casting[0])
  Spot.all
    .filter(spot => {
      findings = Set.of(pairs.map(pair => Marks(pair.first.quirk(spot), pair.second.quirk(spot))))
      sharers[Int(spot)] == sharers[Int(hinted)]
        and evidence.cave.chambers[here].room.spoiled != spot
        and findings.size > 1
    })
    .map(spot => :search(spot))
}

fn Mystery.after_hints(self, take descent: Descent) -> Descent {
  while next_action(descent) is some(action) { _ = descent.act(action, @evening) }
  descent
}

test "in case 184, either side of a toss-up leaves just the picker" {
  expect not former_case(:ordinary, 184).is_fair()

  mystery = deal(:ordinary, 184)
  var descent = Descent(mystery.briefing())
  while next_action(descent) is some(hinted) {
    for action in toss_up(descent) {
      var other = copy descent
      _ = other.act(action, mystery.evening)
      expect mystery.after_hints(other).evidence.suspects() == [mystery.evening.picker]
    }

    _ = descent.act(hinted, mystery.evening)
  }
}

test "however the toss-ups are settled, the hints leave just the picker" {
  set_time_limit(120s)
  number = each(1..=20)
  mystery = deal(each(Tide.all), number)
  var rng = random.new(number)
  for _ in 0..4 {
    var descent = Descent(mystery.briefing())
    while detective.hint(descent).advice() is some(advised) {
      expect advised.steps == toss_up(descent)
      step = advised.steps[rng.below(advised.steps.size)]
      expect descent.act(step, mystery.evening) is :arrived | :found(_)
    }

    expect descent.evidence.suspects() == [mystery.evening.picker]
  }
}

test "six numbered cases keep their known par" {
  (tide, number, par) = each(
    (Tide.neap, 1, 25),
    (Tide.neap, 2, 24),
    (Tide.neap, 3, 24),
    (Tide.ordinary, 42, 50),
    (Tide.ordinary, 71, 55),
    (Tide.spring, 5, 48),
  )
  expect deal(tide, number).par() == par
}

// Plays every route to its end, with no shortcut where two meet, and returns when each is left with
// one suspect.
fn Mystery.finishing_times(self, descent: Descent) -> List<Size> {
  if descent.evidence.suspects().size == 1 { return [descent.minute] }
  toss_up(descent).flat_map(step => {
    var next = copy descent
    _ = next.act(step, @evening)
    @finishing_times(next)
  })
}

test "par is the time of the slowest way to settle the toss-ups" {
  set_time_limit(120s)
  (tide, count) = each((Tide.neap, 40), (Tide.ordinary, 8), (Tide.spring, 3))
  var spreads = List<Bool>()
  for number in 1..=count {
    mystery = deal(tide, number)
    times = mystery.finishing_times(Descent(mystery.briefing()))
    expect mystery.par() == times.max()
    spreads.push(times.min() != times.max())
  }

  expect spreads.has(true)
}

test "off that route too, the suspects are those who fit, and one is named once they're alone" {
  set_time_limit(120s)
  number = each(1..=5)
  mystery = deal(each(Tide.all), number)
  states = wanderings(mystery, number)
  for evidence in [states[states.size / 2].evidence, states[states.size - 1].evidence] {
    pickers = pickers_that_fit(mystery, evidence.clues)
    expect evidence.suspects() == pickers
    expect (detective.progress(evidence) is :solved(_)) == (pickers.size == 1)
  }
}

test "on an ordinary or spring tide, there's no time to search everything" {
  cave = deal(each(Tide.ordinary, :spring), each(1..=10)).cave
  spots = cave.chambers.sum(chamber => Spot.all.count(spot => chamber.room.spoiled != spot))
  expect 2 * spots + cave.chambers.size > cave.last_dry_minute(0)
}

test "the bucket changes hands on every level, or all but one" (tide: Tide, number: Int) {
  set_time_limit(120s)
  evening = deal(tide, number).evening
  holders = List.filled_by(tide.levels + 1, level => evening.holder_before(level * tide.width))
  expect holders.chunks_by(who => who).size >= tide.levels
}

test "anyone may be the picker, even whoever brought the bucket up" {
  evenings = List.filled_by(100, number => deal(:neap, number).evening)
  expect Set.of(evenings.map(evening => evening.picker)).size == Gatherer.all.size
  expect evenings.any(evening => evening.picker == evening.bringer())
}
