// The player's jots of who carried the bucket into each level, and what their clues say of them.
// Nothing here can see what really happened.
import ./cast { Gatherer }
import ./evening { Evening }
import ./evidence { Evidence }

// Who the player thinks carried the bucket in, by level.
pub type Jots = Map<Int, Gatherer>

pub type Standing = ruled_out | proved | clashes(level: Int) | possible

// Judges the opinion that someone carried the bucket into a level.
pub fn judge(level: Int, who: Gatherer, jots: Jots, evidence: Evidence) -> Standing {
  // Only "possible" leaves room for doubt, whatever really happened.
  claim every evening: Evening {
    if evidence.fits(evening) {
      carrier = evening.holder_before(evidence.cave.count_above(level))
      match result {
        :ruled_out => carrier != who
        :proved => carrier == who
        :clashes(lower) => lower > level
          and jots.get(lower) is some(other)
          and (carrier != who or evening.holder_before(evidence.cave.count_above(lower)) != other)
        :possible => true
      }
    }
  }

  carriers = evidence.carriers_into(level)
  if not carriers.has(who) { return :ruled_out }
  if carriers.size == 1 { return :proved }

  (lower, other) = nearest_below(level, jots, evidence) else return :possible
  if evidence.carriers_given(level, lower, other).has(who) { :possible } else { :clashes(lower) }
}

// Returns the nearest jot below a level that isn't ruled out, and its level.
fn nearest_below(level: Int, jots: Jots, evidence: Evidence) -> (Int, Gatherer)? {
  for lower in level + 1..evidence.cave.level_count() {
    if jots.get(lower) is some(who) and evidence.carriers_into(lower).has(who) {
      return (lower, who)
    }
  }

  none
}
