// Helps the player to reason about what they've found.
import ./cast { Gatherer, Spot }
import ./descent { Action, Descent }
import ./detective
import ./evidence { Evidence }
import ./prose { series }

// Holds one gatherer's quirks against each chamber that has been searched, lowest first.
pub fn think_about(who: Gatherer, evidence: Evidence) -> List<Text> {
  heading = "{who.title}: {who.head.label}, {who.feet.label}, {who.snack.label}."
  searched =
    evidence.cave.numbers().reversed().filter(n => evidence.clues.any(clue => clue.chamber == n))
  if searched.is_empty() {
    return [heading, "You have no marks to hold that against yet."]
  }

  lines = searched.map(n => {
    chamber = evidence.cave.chambers[n]
    "  Level {chamber.level + 1}  {chamber.room.title.pad_end(9)}  {alibi(who, evidence, n)}"
  })

  ["{heading} Taking each chamber by itself:", lines.join("\n")]
}

fn alibi(who: Gatherer, evidence: Evidence, chamber: Int) -> Text {
  for spot in Spot.all {
    if evidence.marks(chamber, spot) is some(marks) and not marks.has(who.quirk(spot)) {
      return "no: the {spot.name} shows no {who.quirk(spot).label}"
    }
  }

  explanations = evidence.explanations(chamber)
  partners = explanations
    .filter(collision => collision.involves(who))
    .map(collision => collision.passes_on(who))
  if partners.is_empty() { return "no: nobody could have left the other marks" }
  "{if partners.size == explanations.size { "YES" } else { "maybe" }}, with {any_of(partners)}"
}

// Says how far back the bucket has been traced, and what the detective would do next.
pub fn hint(descent: Descent) -> List<Text> {
  evidence = descent.evidence
  match detective.hint(descent) {
    :solved(picker) => ["You have enough. Only one person fits.", try_line("name {picker.name}")]
    :settle(advised) => [
      "{carried_out(advised.who, advised.level)} Who carried it in?",
      try_line(wording(advised.steps[0], evidence)),
    ]
    :lead_on(lost, advised) => [
      carried_out(lost.holder, lost.level)
        + " Who carried it in is past settling now, but more clues may shorten the list. "
        + suspects_so_far(lost.suspects)
        + " Follow {advised.who.title} on level {advised.level + 1}.",
      try_line(wording(advised.steps[0], evidence)),
    ]
    :gamble(lost) => [
      carried_out(lost.holder, lost.level)
        + " Who carried it in is past settling now, so you'll have to gamble. "
        + suspects_so_far(lost.suspects),
    ]
  }
}

fn carried_out(who: Gatherer, level: Int) -> Text {
  "{who.title} carried the bucket out of level {level + 1}."
}

fn suspects_so_far(suspects: [Gatherer]) -> Text {
  "So far, the picker could be {any_of(suspects)}."
}

// A command gets a line of its own, so that it's never wrapped.
fn try_line(command: Str) -> Text { "  Try: {command.upper_ascii()}" }

fn wording(action: Action, evidence: Evidence) -> Text {
  match action {
    :climb_down => "down"
    :walk(chamber) => "go {evidence.cave.chambers[chamber].room.name}"
    :search(spot) => "search {spot.name}"
    :wait => "wait"
  }
}

pub fn any_of(people: [Gatherer]) -> Text { series(people.map(who => "{who.title}"), "or") }
