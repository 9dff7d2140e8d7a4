// Turns a typed line into a command.
import ./cast { Gatherer, Spot }
import ./cave { Direction }
import ./evidence { Evidence }
import ./rooms { Room }

pub type Command =
  | go(Direction)
  | go_to(Int)
  | search(Spot)
  | wait
  | consult(Question)
  | hint
  | jot(level: Int, who: Gatherer?)  // With nobody, it rubs the jot out.
  | accuse(Gatherer)
  | give_up
  | quit

// Everything that changes nothing, including a line that makes no sense.
pub type Question =
  | look
  | chart
  | notes
  | cast
  | ask(Gatherer)
  | think(Gatherer)
  | picture(Room?)  // With no room, it's where the player stands.
  | trail
  | help
  | unclear(Muddle)

pub type Muddle =
  | which_way
  | which_chamber
  | which_spot
  | which_person
  | which_picker
  | which_jot
  | unknown

const filler: List<Text> = ["the", "to", "at", "about", "in", "please"]

fn is_filler(word: Str) -> Bool { filler.any(skipped => skipped == word) }

// `evidence` supplies the names of this case's chambers and gatherers.
pub fn parse(line: Str, evidence: Evidence) -> Command {
  lowered = line.lower_ascii()
  all_words =
    lowered.words().map(word => word.trim_chars(punctuation)).filter(word => not word.is_empty())
  verb_at = all_words.find_where(word => not is_filler(word))
    else return :consult(if line.is_blank() { :look } else { :unclear(:unknown) })
  (verb, rest) = (all_words[verb_at], all_words[verb_at + 1..])
  words = rest.filter(word => not is_filler(word))
  noun = words.join(" ")

  // Where a chamber is wanted, "the" by itself is the Theatre cut short.
  place: Str = if rest is ["the"] { "the" } else { noun }

  match verb {
    "go" | "walk" | "climb" | "move" =>
      movement(place, evidence) else :consult(:unclear(:which_way))
    "search" | "s" | "examine" | "x" => search(noun)
    "look" | "l" => if noun.is_empty() or noun == "around" { :consult(:look) } else { search(noun) }
    "ask" | "talk" => about_someone(noun, evidence, who => :ask(who))
    "think" | "t" => about_someone(noun, evidence, who => :think(who))
    "picture" if place.is_empty() => :consult(:picture(none))
    "picture" => picturing(place, evidence)
    "trail" if noun.is_empty() => :consult(:trail)
    "trail" => jot(words, evidence) else :consult(:unclear(:which_jot))
    "name" | "accuse" => accusation(noun, evidence)
    "give" if noun == "up" => :give_up
    else => {
      if not noun.is_empty() { return :consult(:unclear(:unknown)) }
      single_word(verb, evidence) else :consult(:unclear(:unknown))
    }
  }
}

const punctuation = ascii_set(".,!?'\"")

fn single_word(word: Str, evidence: Evidence) -> Command? {
  match word {
    "wait" | "z" => :wait
    "map" | "m" | "chart" => :consult(:chart)
    "notes" | "n" | "notebook" | "clues" => :consult(:notes)
    "cast" | "who" | "c" => :consult(:cast)
    "hint" => :hint
    "help" | "h" => :consult(:help)
    "quit" | "exit" => :quit
    else => {
      // With no verb, a name has to be whole, so that a slip of the finger can't cost time.
      if Spot.from_name(word) is some(spot) { return :search(spot) }
      if direction(word) is some(way) { return :go(way) }
      if evidence.party.first_where(who => who.name == word) is some(who) {
        return :consult(:think(who))
      }

      :go_to(try evidence.cave.chambers.find_where(chamber => chamber.room.name == word))
    }
  }
}

table direction(word: Str) -> Direction? {
  "up" or "u"              => :up
  "down" or "d"            => :down
  "left" or "west"         => :left
  "right" or "east" or "r" => :right
  else                     => none
}

fn movement(noun: Str, evidence: Evidence) -> Command? {
  if direction(noun) is some(way) { return :go(way) }
  :go_to(try chamber_named(noun, evidence))
}

fn picturing(noun: Str, evidence: Evidence) -> Command {
  at = chamber_named(noun, evidence) else return :consult(:unclear(:which_chamber))
  :consult(:picture(evidence.cave.chambers[at].room))
}

fn chamber_named(noun: Str, evidence: Evidence) -> Int? {
  // One letter could be what's left of a direction, so it never names a chamber.
  if noun.size < 2 { return none }
  only_match(noun, evidence.cave.chambers.map(chamber => chamber.room.name))
}

fn search(noun: Str) -> Command {
  at = only_match(noun, Spot.all.map(spot => spot.name)) else return :consult(:unclear(:which_spot))
  :search(Spot.all[at])
}

fn about_someone(noun: Str, evidence: Evidence, question: fn(Gatherer) -> Question) -> Command {
  at = only_match(noun, evidence.party.map(who => who.name))
    else return :consult(:unclear(:which_person))
  :consult(question(evidence.party[at]))
}

fn jot(words: [Str], evidence: Evidence) -> Command? {
  [number, name] = words else return none
  level = try List.filled_by(evidence.cave.level_count(), n => "{n + 1}").find(number)
  if name == "clear" { return :jot(level, none) }
  :jot(level, evidence.party[try only_match(name, evidence.party.map(who => who.name))])
}

// There's only one accusation, so it takes the whole name.
fn accusation(noun: Str, evidence: Evidence) -> Command {
  who = evidence.party.first_where(who => who.name == noun)
    else return :consult(:unclear(:which_picker))
  :accuse(who)
}

// Returns the position of the only name that begins with `start`.
fn only_match(start: Str, names: [Str]) -> Int? {
  if names.count(name => name.starts_with(start)) != 1 { return none }
  names.find_where(name => name.starts_with(start))
}
