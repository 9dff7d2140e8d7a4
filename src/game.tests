import random
import ./cave { Tide }
import ./command
import ./evening { Collision }
import ./prose
import ./samples { astray_in_case_71, cells, no_clues, small_mystery, wanderings }
import ./detective

fn small_game() -> Game { Game(small_mystery()) }

// Types the lines, which are separated by commas, and returns the reply to the last.
fn Game.reply_to(edit self, lines: Str) -> List<Text> {
  var reply = List<Text>()
  for line in lines.split(',') { reply = @respond(command.parse(line, @descent.evidence)) }
  reply
}

// Returns that reply as one line of text.
fn Game.enter(edit self, lines: Str) -> Text { @reply_to(lines).join(" ").replace("\n", " ") }

// Returns the rows of the trail in that reply.
fn Game.trail_after(edit self, lines: Str) -> List<List<Text>> { cells(@reply_to(lines)[1])[1..] }

test "only the true picker's name wins" {
  var game = small_game()
  who = each(no_clues().party)
  reply = game.enter("name {who.title}")
  expect game.ending == if who == :agatha { :won } else { :lost }
  expect reply.contains("Agatha > Edgar > Cosmo")
  expect reply.contains("CASE SOLVED") == (who == :agatha)
  expect reply.contains("you are RIGHT") == (who == :agatha)
  expect reply.contains("you are WRONG") == (who != :agatha)
}

test "in a dealt case, the verdict and the replay both name the true picker" {
  dealt = mystery.deal(each(Tide.all), each(1..=3))
  picker = dealt.evening.picker
  for who in dealt.party {
    var game = Game(dealt)
    reply = game.reply_to("name {who.title}")
    verdict = reply[0].replace("\n", " ")
    debrief_at = reply.find("HOW YOU DID") else panic("naming someone brings the debrief")
    epilogue = reply[debrief_at - 1]
    judgement = if who == picker { "RIGHT" } else { "WRONG" }
    expect verdict.starts_with("\"{who.title},\" you say, and you are {judgement}.")
    expect verdict.contains("{picker.title}'s name sewn into it") == (who != picker)
    expect reply[1..debrief_at - 1] == replay.tell(dealt.cave, dealt.evening)
    expect epilogue.starts_with(picker.title)
    expect epilogue.contains("CASE SOLVED") == (who == picker)
  }
}

test "giving up tells the answer, and quitting doesn't" {
  var game = small_game(), other = small_game()
  expect game.enter("give up").contains("it was Agatha") and game.ending == :lost
  expect not other.enter("quit").contains("Agatha") and other.ending == :left
}

test "the debrief follows a name or giving up, and not quitting" {
  var game = small_game()
  line = each("name agatha", "name cosmo", "give up", "quit")
  expect game.enter(line).contains("HOW YOU DID") == (line != "quit")
}

test "asking someone gets their boast, and asking for help gets the help" {
  var game = small_game()
  who = each(no_clues().party)
  expect game.reply_to("ask {who.title}") == ["{story.boast(who)}"]
  expect game.reply_to("help") == story.help(no_clues())
}

test "the help says what each command really costs" {
  (entry, line) = each(
    ("up, down", "up"),
    ("go CHAMBER", "go pantry"),
    ("search", "search wall"),
    ("look wall", "look at the wall"),
    ("wait", "wait"),
  )
  var game = small_game()
  _ = game.enter("down")
  since = game.descent.minute
  _ = game.enter(line)
  rows = story.help(game.descent.evidence)[2].lines().filter(row => row.starts_with("  {entry}"))
  expect rows.size == 1 and rows[0].contains("({prose.minutes(game.descent.minute - since)}")
}

test "a verb that the help calls free only takes time in a form that it lists as slow" {
  var game = small_game()
  _ = game.enter("down")
  evidence = game.descent.evidence
  [_, _, slow, _, free, ..] = story.help(evidence) else panic("the help has both lists")
  nouns = cast.Spot.all.map(spot => spot.name)
    + Direction.all.map(way => way.name)
    + evidence.cave.chambers.map(chamber => chamber.room.name)
    + evidence.party.map(who => who.name)
    + [""]
  for row in free.lines() {
    (verb, _) = row.trim().cut(' ')
    for noun in nouns {
      var player = copy game
      _ = player.enter("{verb} {noun}")
      is_listed_as_slow = slow.lines().any(entry => {
        entry.words().list() is [first, second, ..]
          and first == verb
          and second.split('|').has(noun)
      })

      // A hint is counted, which takes no time.
      if verb == "hint" and noun.is_empty() { player.hints -= 1 }
      expect (player != game) == is_listed_as_slow
    }
  }
}

test "directions follow the passages" {
  var game = small_game()
  expect game.enter("left").contains("A rope leads down")
  expect game.enter("down").contains("THE BALLROOM")
  expect game.enter("right").contains("no way right")
  expect game.enter("left, up").contains("THE CHAPEL")
  expect game.enter("up").contains("nothing above")
  expect game.descent.minute == 3
}

test "go p, a slip for go up, asks where for free, and doesn't set off for the Pantry" {
  var game = Game(mystery.deal(:ordinary, 19))
  expect game.enter("down, go p").starts_with("Go where?") and game.descent.minute == 1
  expect game.enter("go u").contains("THE BALLROOM")
  expect game.enter("go p").starts_with("Go where?") and game.descent.minute == 2
  expect game.enter("go pa").contains("THE PANTRY")
}

test "someone who was hauled out can't go back, but can still win" {
  var game = small_game()
  expect game.enter("down" + ", wait".repeat(11)).contains("hauled out")
  expect game.enter("down").contains("get off the rope")
  expect game.enter("name agatha").contains("you are RIGHT")
}

test "someone who was hauled out for looking at a wall is told to gamble, and may" {
  var game = Game(mystery.deal(:neap, 1))
  expect game.enter("down" + ", wait".repeat(9) + ", look wall").contains("hauled out")
  expect game.enter("hint")
    .ends_with("gamble. So far, the picker could be Agatha, Cosmo, Dorrit, Edgar or Fenna.")
  expect game.enter("name dorrit").contains("you are RIGHT")
}

test "each tide has the party, the cave and the timetable that README.md gives" {
  (tide, gatherers, levels, width, pace) =
    each((Tide.neap, 5, 3, 2, 6), (Tide.ordinary, 7, 4, 3, 5), (Tide.spring, 8, 5, 3, 4))
  dealt = mystery.deal(tide, 1)
  chambers = dealt.cave.chambers
  expect dealt.party.size == gatherers
  expect chambers.map(chamber => Int(chamber.level))
    == List.filled_by(levels * width, n => n / width)

  // Sit in the highest chamber, and note the minute at which each one is said to go.
  var game = Game(dealt), losses = List<(Int, Text)>()
  _ = game.enter("down, go {chambers[0].room.name}")
  while game.descent.whereabouts is :inside(_) {
    reply = game.enter("wait")
    for chamber in chambers {
      title = chamber.room.title
      if reply.contains("sea takes the {title}.") or reply.contains("sea walks into the {title} ") {
        losses.push((game.descent.minute, title))
      }
    }
  }

  lowest_first = chambers.reversed()
  expect losses
    == List.filled_by(chambers.size, n => (12 + n * pace, "{lowest_first[n].room.title}"))
}

test "questions change nothing" (question: Question) {
  var game = small_game()
  _ = game.enter(each("look", "down, search wall", "down" + ", wait".repeat(11)))
  before = copy game
  expect not game.respond(:consult(question)).is_empty()
  expect game == before
}

test "every hint is counted, wherever it's asked, and changes nothing else" {
  var game = small_game()
  _ = game.enter(each("look", "down, search wall", "down" + ", wait".repeat(11)))
  before = copy game
  expect game.respond(:hint) == thinking.hint(before.descent)
  _ = game.enter("hint, think edgar, trail, hint me, hnit")
  expect game == Game { ..before, hints: 2 }
}

test "a jot replaces the last on its level, can be rubbed out, and is free anywhere" {
  var game = small_game()
  _ = game.enter(each("look", "down", "down" + ", wait".repeat(11)))
  before = copy game
  expect game.trail_after("trail") == [["2", "-"], ["1", "-"]]
  expect game.trail_after("trail 1 hester, trail 1 b") == [["2", "-"], ["1", "Barnaby", "possible"]]
  expect game.enter("trail 1 gus")
    == "Say TRAIL alone, or with a level from 1 to 2 and then a name or CLEAR."
  expect game.trail_after("trail 2 clear") == [["2", "-"], ["1", "Barnaby", "possible"]]
  expect game.descent == before.descent
  expect game.trail_after("trail 1 clear") == [["2", "-"], ["1", "-"]]
  expect game == before
}

test "a jot is judged afresh as clues come in" {
  var game = Game(mystery.deal(:neap, 3))
  expect game.trail_after("down, search floor, trail 3 edgar")[0] == ["3", "Edgar", "possible"]
  _ = game.enter("go theatre, search wall, search floor")
  expect game.respond(:consult(:trail))[1].lines() == [
    "  LEVEL  CARRIED IN BY  YOUR CLUES SAY",
    "  3      Edgar          proved",
    "  2      -",
    "  1      -",
  ]
}

test "a clash looks past a jot that's missing or ruled out, but not one that clashes" {
  var game = Game(mystery.deal(:ordinary, 71))
  _ = game.enter(astray_in_case_71)
  for (line, standings) in [
    ("trail 4 edgar", "proved; -; -; -"),
    ("trail 1 edgar", "proved; -; -; possible"),
    ("trail 3 edgar", "proved; possible; -; clashes with level 3"),
    ("trail 2 fenna", "proved; possible; ruled out; clashes with level 3"),
    ("trail 2 cosmo", "proved; possible; clashes with level 3; possible"),
    ("trail 3 ivo", "proved; possible; possible; possible"),
  ] {
    expect game.trail_after(line).map(row => row[row.size - 1]).join("; ") == standings
  }
}

test "doing as the hints say wins, and stays dry" {
  set_time_limit(120s)
  var game = Game(mystery.deal(each(Tide.all), each(1..=15)))
  while game.ending is none {
    hint = game.enter("hint")
    (_, some(advice)) = hint.cut_text("Try: ") else panic("a hint gave no advice")
    _ = game.enter(advice)
  }

  expect game.ending == :won and game.descent.whereabouts is :inside(_)
}

test "the hints' steps earn four stars if they aren't asked for, however the toss-ups go" {
  set_time_limit(120s)
  number = each(1..=15)
  var game = Game(mystery.deal(each(Tide.all), number)), rng = random.new(number)
  while detective.hint(game.descent).advice() is some(advised) {
    _ = game.respond(match advised.steps[rng.below(advised.steps.size)] {
      :climb_down => :go(:down)
      :walk(chamber) => :go_to(chamber)
      :search(spot) => :search(spot)
      :wait => :wait
    })
  }

  naming = "name {game.mystery.evening.picker.name}"
  var hinted = copy game, quitter = copy game
  expect game.enter("think a, trail, trail 1 a, {naming}").contains("4 stars out of 4")
  expect hinted.enter("hint, {naming}").contains("3 stars out of 4")
  expect quitter.enter("give up").contains("0 stars out of 4")
}

test "naming the picker earns a second star just when nobody else is a suspect" {
  set_time_limit(120s)
  (tide, count) = each((Tide.neap, 20), (Tide.ordinary, 3))
  for number in 1..=count {
    dealt = mystery.deal(tide, number)
    for descent in wanderings(dealt, number) {
      var game = Game { ..Game(dealt), descent }
      _ = game.respond(:accuse(dealt.evening.picker))
      is_guess = descent.evidence.suspects().size > 1
      expect game.score().stars() >= 1 and (game.score().stars() == 1) == is_guess
    }
  }
}

test "a picture is free and stays the same, from elsewhere, under water and once hauled out" {
  var game = small_game()
  told = game.enter("down, trail 1 b, hint, search wall, search floor, search pool, picture")
  expect told.starts_with("In the Ballroom, Cosmo runs into Edgar.")
  for line in ["left"] + List.filled(10, "wait") {
    _ = game.enter(line)
    before = copy game
    expect game.enter("picture ballroom") == told and game == before
  }

  expect game.descent.whereabouts is :hauled_out
}

test "a searched chamber that fits two pairs isn't pictured until another rules one out" {
  var game = Game(mystery.deal(:ordinary, 1))
  expect game.enter("down, search floor, search pool, think agatha").ends_with("maybe, with Edgar")
  expect game.enter("think gus").ends_with("maybe, with Hester")
  expect game.enter("picture")
    == "The Sauna has no more to show, and your clues don't settle who fell there. "
      + "It could be Agatha with Edgar, or Gus with Hester."

  // Two of the three saucepans were in the Nursery, so Gus and Hester weren't both in the Sauna.
  expect game.enter("go nursery, search wall, picture sauna")
    .starts_with("In the Sauna, Agatha runs into Edgar.")
}

type Word =
  | up
  | down
  | left
  | right
  | wall
  | floor
  | pool
  | wait
  | look
  | map
  | notes
  | cast
  | picture
  | trail
  | hint
  | help

// Chooses a chamber, a person or a level, and wraps around if the case has fewer.
type Choice = Int where 0 <= it < 15

type Keystrokes =
  | say(Word)
  | go_to(Choice)
  | picture(Choice)
  | think(Choice)
  | ask(Choice)
  | jot(Choice, Choice)

fn Keystrokes.line(self, dealt: Mystery) -> Text {
  match self {
    :say(word) => word.name
    :go_to(n) => "go {dealt.cave.chambers[n % dealt.cave.chambers.size].room.name}"
    :picture(n) => "picture {dealt.cave.chambers[n % dealt.cave.chambers.size].room.name}"
    :think(n) => "think {dealt.party[n % dealt.party.size].name}"
    :ask(n) => "ask {dealt.party[n % dealt.party.size].name}"
    :jot(level, n) => "trail {level % 5 + 1} {dealt.party[n % dealt.party.size].name}"
  }
}

test "however the player blunders, the picker stays a suspect and replies fit the screen" (
  tide: Tide,
  number: Int,
  typing: List<Keystrokes>,
) {
  set_time_limit(120s)
  dealt = mystery.deal(tide, number)
  var game = Game(dealt)
  for line in ["down"] + typing.map(keys => keys.line(dealt)) + ["notes", "hint", "give up"] {
    reply = game.reply_to(line)
    shown = prose.page(reply + [scene.status(game.descent)])
    expect shown.lines().all(row => row.size < 80)
  }

  expect game.descent.evidence.suspects().has(dealt.evening.picker)
}

test "until a search tells them apart, two evenings look the same" (typing: List<Keystrokes>) {
  dealt = small_mystery()
  var other = copy dealt
  other.evening.picker = :barnaby
  other.evening.collisions[0] = Collision(:barnaby, :edgar)

  var game = Game(dealt), other_game = Game(other)
  for line in ["down"] + typing.map(keys => keys.line(dealt)) {
    (reply, other_reply) = (game.enter(line), other_game.enter(line))
    if game.descent.evidence.clues.any(clue => clue.chamber == 0 and clue.spot != :wall) { return }
    expect reply == other_reply
  }
}

test "jots change no clue, hint, verdict or star" (typing: List<Keystrokes>, named: Choice) {
  var jotter = small_game(), other = small_game()
  _ = jotter.enter("trail 2 hester, trail 1 agatha")
  for line in ["down"] + typing.map(keys => keys.line(other.mystery)) {
    reply = jotter.enter(line)
    if not line.starts_with("trail") { expect reply == other.enter(line) }
  }

  accusation = Command.accuse(no_clues().party[named % 5])
  (reply, other_reply) = (jotter.respond(accusation), other.respond(accusation))
  expect reply.filter(paragraph => not paragraph.contains("YOU JOTTED"))
    == other_reply.filter(paragraph => not paragraph.contains("YOU JOTTED"))
}
