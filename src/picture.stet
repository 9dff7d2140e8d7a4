// Tells one collision while the case is still open. It's given the descent and never the evening,
// so it can't give anything away.
import ./cast { Spot }
import ./descent { Descent }
import ./evening { Collision, Evening }
import ./evidence { Evidence }
import ./pratfalls
import ./rooms { Room }

// Pictures the room that's named, or else the one where the player stands. Returns none if that
// isn't a chamber of this cave.
pub fn tell(named: Room?, descent: Descent) -> Text? {
  chamber = try chamber_meant(named, descent)
  room = descent.evidence.cave.chambers[chamber].room
  fallen = pictured(descent.evidence, chamber) else return "You can't picture the {room.title} yet."
  "In the {room.title}, {fallen.first.title} runs into {fallen.second.title}. "
    + pratfalls.landing(room)
}

fn chamber_meant(named: Room?, descent: Descent) -> Int? {
  if named is some(room) {
    return descent.evidence.cave.chambers.find_where(chamber => chamber.room == room)
  }

  if descent.whereabouts is :inside(here) { here } else { none }
}

fn pictured(evidence: Evidence, chamber: Int) -> Collision? {
  // The player is told "yet" just when the chamber has a spot left to search.
  claim (result is none) == not is_searched(evidence, chamber)

  // A picture waits for the searches, and then only for the clues to settle who fell.
  claim result == if is_searched(evidence, chamber) { evidence.who_fell(chamber) } else { none }

  // It never names the wrong people, and never rules out an evening that the clues allow.
  claim every evening: Evening {
    if evidence.fits(evening) and result is some(fallen) { fallen == evening.collisions[chamber] }
  }

  spoiled = evidence.cave.chambers[chamber].room.spoiled
  if Spot.all.any(spot => spoiled != spot and evidence.marks(chamber, spot) is none) { return none }

  // With a spot spoiled, the other two can still fit two pairs. Saying which would be a free clue.
  evidence.who_fell(chamber)
}

spec fn is_searched(evidence: Evidence, chamber: Int) -> Bool {
  0 <= chamber < evidence.cave.chambers.size and every spot: Spot {
    evidence.cave.chambers[chamber].room.spoiled == spot
      or any clue in evidence.clues { clue.chamber == chamber and clue.spot == spot }
  }
}
