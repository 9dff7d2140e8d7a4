// Turns a typed line into a command.
import ./cast { Gatherer, Spot }
import ./cave { Direction }
import ./evidence { Evidence }

pub type Command =
  | go(Direction)
  | go_to(chamber: Int)
  | search(Spot)
  | wait
  | consult(Question)
  | hint
  | jot(level: Int, who: Gatherer?)  // With nobody, it rubs the jot out.
  | accuse(Gatherer)
  | give_up
  | quit

// Everything that changes nothing, including a line that makes no sense.
pub type Question =
  | look
  | chart
  | notes
  | cast
  | ask(Gatherer)
  | think(Gatherer)
  | picture(chamber: Int?)  // With no chamber, it's where the player stands.
  | trail
  | help
  | unclear(Muddle)

pub type Muddle =
  | which_way
  | which_chamber
  | which_spot
  | which_person
  | which_picker
  | which_jot
  | unknown

// `evidence` supplies the names of this case's chambers and gatherers.
pub fn parse(line: Str, evidence: Evidence) -> Command {
  if line.is_blank() { return :consult(:look) }

  lowered = line.lower_ascii()
  phrase = read_phrase(lowered) else return :consult(:unclear(:unknown))
  match phrase.verb {
    "go" | "walk" | "climb" | "move" => movement(phrase.place(), evidence)
    "search" | "s" | "examine" | "x" => search(phrase.noun())
    "look" | "l" => looking(phrase.noun())
    "ask" | "talk" => about_someone(phrase.noun(), evidence, who => :ask(who))
    "think" | "t" => about_someone(phrase.noun(), evidence, who => :think(who))
    "picture" => picturing(phrase.place(), evidence)
    "trail" => trail_or_jot(phrase.noun(), evidence) else :consult(:unclear(:which_jot))
    "name" | "accuse" => accusation(phrase.noun(), evidence)
    "give" if phrase.noun() == "up" => :give_up
    else => {
      if not phrase.rest.all(word => is_filler(word)) { return :consult(:unclear(:unknown)) }
      single_word(phrase.verb, evidence) else :consult(:unclear(:unknown))
    }
  }
}

// A line's verb, which is its first word that isn't filler, and all the words after that.
data Phrase { verb: Str, rest: List<Str> }

const punctuation = ascii_set(".,!?'\"")
const filler: List<Text> = ["the", "to", "at", "about", "in", "please"]

fn is_filler(word: Str) -> Bool { filler.any(skipped => skipped == word) }

// Returns none if the line has only filler and punctuation.
fn read_phrase(line: Str) -> Phrase? {
  var verb: Str? = none, rest = List<Str>()
  for typed in line.words() {
    word = typed.trim_chars(punctuation)
    if word.is_empty() { continue }
    if verb is not none { rest.push(word) } else if not is_filler(word) { verb = word }
  }

  Phrase { verb: try verb, rest }
}

// Returns what follows the verb, without the filler.
fn Phrase.noun(self) -> Text { @rest.filter(word => not is_filler(word)).join(" ") }

// Returns the noun of a verb that takes a chamber, where "the" by itself is the Theatre cut short.
fn Phrase.place(self) -> Text {
  if @rest is ["the"] { "the" } else { @noun() }
}

fn single_word(word: Str, evidence: Evidence) -> Command? {
  match word {
    "wait" | "z" => :wait
    "map" | "m" | "chart" => :consult(:chart)
    "notes" | "n" | "notebook" | "clues" => :consult(:notes)
    "cast" | "who" | "c" => :consult(:cast)
    "hint" => :hint
    "help" | "h" => :consult(:help)
    "quit" | "exit" => :quit
    else => {
      // With no verb, a name has to be whole, so that a slip of the finger can't cost time.
      if Spot.from_name(word) is some(spot) { return :search(spot) }
      if direction(word) is some(way) { return :go(way) }
      if evidence.party.first_where(who => who.name == word) is some(who) {
        return :consult(:think(who))
      }

      :go_to(try evidence.cave.chambers.find_where(chamber => chamber.room.name == word))
    }
  }
}

table direction(word: Str) -> Direction? {
  "up" or "u"              => :up
  "down" or "d"            => :down
  "left" or "west"         => :left
  "right" or "east" or "r" => :right
  else                     => none
}

fn movement(place: Str, evidence: Evidence) -> Command {
  if direction(place) is some(way) { return :go(way) }
  chamber = chamber_named(place, evidence) else return :consult(:unclear(:which_way))
  :go_to(chamber)
}

fn picturing(place: Str, evidence: Evidence) -> Command {
  if place.is_empty() { return :consult(:picture(none)) }
  chamber = chamber_named(place, evidence) else return :consult(:unclear(:which_chamber))
  :consult(:picture(chamber))
}

fn chamber_named(place: Str, evidence: Evidence) -> Int? {
  // One letter could be what's left of a direction, so it never names a chamber.
  if place.size < 2 { return none }
  only_match(place, evidence.cave.chambers.map(chamber => chamber.room.name))
}

fn looking(noun: Str) -> Command {
  if noun.is_empty() or noun == "around" { :consult(:look) } else { search(noun) }
}

fn search(noun: Str) -> Command {
  at = only_match(noun, Spot.all.map(spot => spot.name)) else return :consult(:unclear(:which_spot))
  :search(Spot.all[at])
}

fn about_someone(noun: Str, evidence: Evidence, question: fn(Gatherer) -> Question) -> Command {
  at = only_match(noun, evidence.party.map(who => who.name))
    else return :consult(:unclear(:which_person))
  :consult(question(evidence.party[at]))
}

fn trail_or_jot(noun: Str, evidence: Evidence) -> Command? {
  if noun.is_empty() { return :consult(:trail) }

  (number, some(name)) = noun.cut(' ') else return none
  level = try List.filled_by(evidence.cave.level_count(), n => "{n + 1}").find(number)
  if name == "clear" { return :jot(level, none) }
  :jot(level, evidence.party[try only_match(name, evidence.party.map(who => who.name))])
}

// There's only one accusation, so it takes the whole name.
fn accusation(noun: Str, evidence: Evidence) -> Command {
  who = evidence.party.first_where(who => who.name == noun)
    else return :consult(:unclear(:which_picker))
  :accuse(who)
}

// Returns the position of the only name that begins with `start`.
fn only_match(start: Str, names: [Str]) -> Int? {
  if names.count(name => name.starts_with(start)) != 1 { return none }
  names.find_where(name => name.starts_with(start))
}
