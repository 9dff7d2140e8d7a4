// Tells the player how they did, once the answer is out.
import ./cast { Gatherer, Spot }
import ./evening { Evening }
import ./evidence { Clue, Evidence }
import ./prose
import ./trail { Jots }

pub fn tell(evidence: Evidence, jots: Jots, evening: Evening) -> List<Text> {
  var rows: List<List<Text>> = [
    ["LEVEL", "CARRIED IN BY", "SWAPPED IN", "YOUR CLUES", "YOU JOTTED"],
  ]
  for level in reverse 0..evidence.cave.level_count() {
    rows.push(level_row(level, jots.get(level), evidence, evening))
  }

  ["HOW YOU DID", prose.indented_table(rows)] + first_slip(evidence, evening)
}

fn level_row(level: Int, jot: Gatherer?, evidence: Evidence, evening: Evening) -> List<Text> {
  cave = evidence.cave
  carrier = evening.carrier_into(level, cave)
  swap = cave.row(level).first_where(n => evening.collisions[n].involves(carrier))
  allowed = evidence.carriers_into(level).size
  [
    "{level + 1}",
    carrier.title,
    swap.map(n => cave.chambers[n].room.title) else "(kept)",
    if allowed == 1 { "proved it" } else { "allowed {allowed}" },
    jot.map(who => "{who.title}{if who == carrier { "" } else { " (wrong)" }}") else "-",
  ]
}

// Says what the lowest unproved level needed. It says nothing if they're all proved.
fn first_slip(evidence: Evidence, evening: Evening) -> List<Text> {
  for level in reverse 0..evidence.cave.level_count() {
    if evidence.carriers_into(level).size == 1 { continue }
    clue = missed_clue(level, evidence, evening)
      else return ["Level {level + 1} needed at least two more searches."]
    place = "the {clue.spot.name} of the {evidence.cave.chambers[clue.chamber].room.title}"
    return ["One more search would have proved level {level + 1}: {place}."]
  }

  []
}

// Returns the first clue on a level that would have proved it, whether or not there was time.
fn missed_clue(level: Int, evidence: Evidence, evening: Evening) -> Clue? {
  first_to_flood = evidence.cave.row(level).sorted_by(n => evidence.cave.last_dry_minute(n))
  for chamber in first_to_flood {
    for spot in Spot.all {
      if evidence.cave.chambers[chamber].room.spoiled == spot { continue }
      clue = Clue { chamber, spot, marks: evening.collisions[chamber].marks(spot) }
      var wiser = copy evidence
      wiser.clues.push(clue)
      if wiser.carriers_into(level).size == 1 { return clue }
    }
  }

  none
}
