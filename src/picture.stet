// Tells one collision while the case is still open. It's given the descent and never the evening,
// so it can't give anything away.
import ./cast { Spot }
import ./descent { Descent }
import ./evening { Collision, Evening }
import ./evidence { Evidence }
import ./pratfalls

type Picture = not_yet | unsettled(List<Collision>) | settled(Collision)

// Pictures the chamber that's named, or else the one where the player stands. Returns none if that
// isn't a chamber of this cave.
pub fn tell(named: Int?, descent: Descent) -> Text? {
  chamber = try (named else current_chamber(descent))
  room = try descent.evidence.cave.chambers.get(chamber)?.room
  match pictured(descent.evidence, chamber) {
    :not_yet => "You can't picture the {room.title} yet."
    :unsettled(pairs) => {
      listed = pairs.map(pair => "{pair.first.title} with {pair.second.title}").join(", or ")
      "The {room.title} has no more to show, and your clues don't settle who fell there. "
        + "It could be {listed}."
    }
    :settled(fallen) =>
      "In the {room.title}, {fallen.first.title} runs into {fallen.second.title}. "
        + pratfalls.landing(room)
  }
}

fn current_chamber(descent: Descent) -> Int? {
  if descent.whereabouts is :inside(here) { here } else { none }
}

fn pictured(evidence: Evidence, chamber: Int) -> Picture {
  // The player is told "yet" just when the chamber has a spot left to search.
  claim (result is :not_yet) == not is_searched(evidence, chamber)

  // After that, a picture only waits for the clues to settle who fell.
  claim if result is :settled(fallen) { evidence.possible_pairs(chamber) == [fallen] }
  claim if result is :unsettled(listed) {
    listed == evidence.possible_pairs(chamber) and listed.size != 1
  }

  // It never names the wrong people, and never rules out an evening that the clues allow.
  claim every evening: Evening {
    if evidence.fits(evening) {
      match result {
        :not_yet => true
        :unsettled(listed) => listed.has(evening.collisions[chamber])
        :settled(fallen) => fallen == evening.collisions[chamber]
      }
    }
  }

  spoiled = evidence.cave.chambers[chamber].room.spoiled
  if Spot.all.any(spot => spoiled != spot and evidence.marks(chamber, spot) is none) {
    return :not_yet
  }

  // With a spot spoiled, the other two can still fit two pairs. Saying which would be a free clue.
  pairs = evidence.possible_pairs(chamber)
  if pairs is [only] { :settled(only) } else { :unsettled(pairs) }
}

spec fn is_searched(evidence: Evidence, chamber: Int) -> Bool {
  0 <= chamber < evidence.cave.chambers.size and every spot: Spot {
    evidence.cave.chambers[chamber].room.spoiled == spot
      or any clue in evidence.clues { clue.chamber == chamber and clue.spot == spot }
  }
}
