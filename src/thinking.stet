// Helps the player to reason about what they've found.
import ./cast { Gatherer, Spot }
import ./descent { Action, Descent }
import ./detective
import ./evidence { Evidence }
import ./prose { series }

// Holds one gatherer's quirks against each chamber that has been searched, lowest first.
pub fn think_about(who: Gatherer, evidence: Evidence) -> List<Text> {
  heading = "{who.title}: {who.head.label}, {who.feet.label}, {who.snack.label}."
  searched =
    evidence.cave.numbers().reversed().filter(n => evidence.clues.any(clue => clue.chamber == n))
  if searched.is_empty() {
    return [heading, "You have no marks to hold that against yet."]
  }

  lines = searched.map(n => {
    chamber = evidence.cave.chambers[n]
    "  Level {chamber.level + 1}  {chamber.room.title.pad_end(9)}  {alibi(who, evidence, n)}"
  })

  ["{heading} Taking each chamber by itself:", lines.join("\n")]
}

fn alibi(who: Gatherer, evidence: Evidence, chamber: Int) -> Text {
  for spot in Spot.all {
    if evidence.marks(chamber, spot) is some(marks) and not marks.has(who.quirk(spot)) {
      return "no: the {spot.name} shows no {who.quirk(spot).label}"
    }
  }

  explanations = evidence.explanations(chamber)
  partners = explanations
    .filter(collision => collision.involves(who))
    .map(collision => collision.passes_on(who))
  if partners.is_empty() { return "no: nobody could have left the other marks" }
  "{if partners.size == explanations.size { "YES" } else { "maybe" }}, with {any_of(partners)}"
}

// Says how far back the bucket has been traced, and what the detective would do next.
pub fn hint(descent: Descent) -> List<Text> {
  evidence = descent.evidence
  match detective.progress(evidence) {
    :solved(picker) => ["You have enough. Only one person fits.", advice("name {picker.name}")]
    :tracing(level, holder) => {
      known = "{holder.title} carried the bucket out of level {level + 1}."
      advised = detective.advice(descent)
        else return ["{known} {past_settling("so you'll have to gamble", evidence)}"]
      next = if advised.level == level {
        "Who carried it in?"
      } else {
        past_settling("but more clues may shorten the list", evidence)
          + " Follow {advised.who.title} on level {advised.level + 1}."
      }

      ["{known} {next}", advice(wording(advised.steps[0], evidence))]
    }
  }
}

fn past_settling(outlook: Str, evidence: Evidence) -> Text {
  suspects = any_of(evidence.suspects())
  "Who carried it in is past settling now, {outlook}. So far, the picker could be {suspects}."
}

// A command gets a line of its own, so that it's never wrapped.
fn advice(command: Str) -> Text { "  Try: {command.upper_ascii()}" }

fn wording(action: Action, evidence: Evidence) -> Text {
  match action {
    :climb_down => "down"
    :walk(chamber) => "go {evidence.cave.chambers[chamber].room.name}"
    :search(spot) => "search {spot.name}"
    :wait => "wait"
  }
}

pub fn any_of(people: [Gatherer]) -> Text { series(people.map(who => "{who.title}"), "or") }
