import ./cave { Tide }
import ./mystery { Mystery }
import ./samples { after, cells, journeys, no_clues, small_evening, wanderings }

test "each level has its carrier, its swap, what the clues allowed and the jot" {
  evidence = after([:climb_down, :search(:pool), :walk(0), :search(:wall)]).evidence
  jots: Jots = Map.of_pairs([(1, Gatherer.edgar), (0, Gatherer.barnaby)])
  expect tell(evidence, jots, small_evening())[1].lines() == [
    "  LEVEL  CARRIED IN BY  SWAPPED IN  YOUR CLUES  YOU JOTTED",
    "  2      Edgar          Ballroom    proved it   Edgar",
    "  1      Agatha         Library     allowed 3   Barnaby (wrong)",
  ]
}

test "of several searches that would do, it's the first to flood, and then wall, floor, pool" {
  evidence = after([:climb_down, :search(:pool), :walk(0), :search(:wall)]).evidence
  expect first_slip(evidence, small_evening())
    == ["One more search would have proved level 1: the floor of the Library."]
}

test "a spoiled spot never counts" {
  // Only Cosmo and Edgar have toffees, so the Ballroom's pool proves the level by itself.
  var evidence = no_clues()
  expect first_slip(evidence, small_evening())
    == ["One more search would have proved level 2: the pool of the Ballroom."]

  evidence.cave.chambers[3].room = :gullet
  expect first_slip(evidence, small_evening()) == ["Level 2 needed at least two more searches."]
}

fn count_carriers(evidence: Evidence, level: Int) -> Int {
  Set.of(journeys(evidence).map(way => way[level])).size
}

// Tries every search in the cave, lowest chamber first, and keeps those on the level that prove it.
fn proving_searches(dealt: Mystery, evidence: Evidence, level: Int) -> List<Text> {
  var found = List<Text>()
  for chamber, place in reverse dealt.cave.chambers {
    for spot in [Spot.wall, :floor, :pool] {
      if place.level != level or place.room.spoiled == spot { continue }
      var wiser = copy evidence
      wiser.clues.push(Clue { chamber, spot, marks: dealt.evening.collisions[chamber].marks(spot) })
      if count_carriers(wiser, level) == 1 {
        found.push("the {spot.name} of the {place.room.title}")
      }
    }
  }

  found
}

test "the debrief agrees with the evening, and with trying every journey" {
  set_time_limit(120s)
  (tide, count) = each((Tide.neap, 40), (Tide.ordinary, 12), (Tide.spring, 3))
  for number in 1..=count {
    dealt = mystery.deal(tide, number)
    states = wanderings(dealt, number)
    evidence = states[states.size - 1].evidence
    told = tell(evidence, Map(), dealt.evening)
    allowed = List.filled_by(tide.levels, level => count_carriers(evidence, level))

    var holder = dealt.evening.picker, rows = List<List<Text>>()
    for level in 0..tide.levels {
      clues = if allowed[level] == 1 { "proved it" } else { "allowed {allowed[level]}" }
      var row: List<Text> = ["{level + 1}", holder.title, "(kept)", clues, "-"]
      for n in level * tide.width..(level + 1) * tide.width {
        next = dealt.evening.collisions[n].passes_on(holder)
        if next != holder { row[2] = dealt.cave.chambers[n].room.title }
        holder = next
      }

      rows.push(row)
    }

    expect cells(told[1])[1..] == rows.reversed()
    expect told[2..] == match allowed.find_last_where(size => size > 1) {
      none => []
      some(level) => match proving_searches(dealt, evidence, level).first() {
        some(search) => ["One more search would have proved level {level + 1}: {search}."]
        none => ["Level {level + 1} needed at least two more searches."]
      }
    }
  }
}
