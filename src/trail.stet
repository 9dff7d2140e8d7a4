// The player's jots of who carried the bucket into each level, and what their clues say of them.
// Nothing here can see what really happened.
import ./cast { Gatherer }
import ./evening { Evening }
import ./evidence { Evidence }
import ./prose

// Who the player thinks carried the bucket in, by level.
pub type Jots = Map<Int, Gatherer>

pub type Standing = ruled_out | proved | clashes(level: Int) | possible

// Judges the opinion that someone carried the bucket into a level.
pub fn judge(level: Int, who: Gatherer, jots: Jots, evidence: Evidence) -> Standing {
  // Only "possible" leaves room for doubt, whatever really happened.
  claim every evening: Evening {
    if evidence.fits(evening) {
      carrier = evening.carrier_into(level, evidence.cave)
      match result {
        :ruled_out => carrier != who
        :proved => carrier == who
        :clashes(lower) => lower > level
          and jots.get(lower) is some(other)
          and (carrier != who or evening.carrier_into(lower, evidence.cave) != other)
        :possible => true
      }
    }
  }

  carriers = evidence.carriers_into(level)
  if not carriers.has(who) { return :ruled_out }
  if carriers.size == 1 { return :proved }

  (lower, other) = nearest_below(level, jots, evidence) else return :possible
  if evidence.carriers_given(level, lower, other).has(who) { :possible } else { :clashes(lower) }
}

// Returns the nearest jot below a level that isn't ruled out, and its level.
fn nearest_below(level: Int, jots: Jots, evidence: Evidence) -> (Int, Gatherer)? {
  for lower in level + 1..evidence.cave.level_count() {
    if jots.get(lower) is some(who) and evidence.carriers_into(lower).has(who) {
      return (lower, who)
    }
  }

  none
}

// Shows a row for each level, lowest first.
pub fn show(jots: Jots, evidence: Evidence) -> List<Text> {
  var rows: List<List<Text>> = [["LEVEL", "CARRIED IN BY", "YOUR CLUES SAY"]]
  for level in reverse 0..evidence.cave.level_count() {
    rows.push(match jots.get(level) {
      some(who) => ["{level + 1}", who.title, wording(judge(level, who, jots, evidence))]
      none => ["{level + 1}", "-"]
    })
  }

  ["{evidence.bringer.title} came up with the bucket.", prose.indented_table(rows)]
}

fn wording(standing: Standing) -> Text {
  match standing {
    :ruled_out => "ruled out"
    :proved => "proved"
    :clashes(level) => "clashes with level {level + 1}"
    :possible => "possible"
  }
}
