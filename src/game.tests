import ./cave { Tide }
import ./command
import ./samples { no_clues, small_cave, small_evening }

fn small_game() -> Game {
  Game(Mystery { cave: small_cave(), party: no_clues().party, evening: small_evening() })
}

// Types the lines, which are separated by commas, and returns the reply to the last.
fn Game.enter(edit self, lines: Str) -> Text {
  var reply = List<Text>()
  for line in lines.split(',') { reply = @respond(command.parse(line, @descent.evidence)) }
  reply.join(" ").replace("\n", " ")
}

test "only the true picker's name wins" {
  var game = small_game()
  who = each(no_clues().party)
  reply = game.enter("name {who.title}")
  expect game.ending == if who == :agatha { :won } else { :lost }
  expect reply.contains("Agatha > Edgar > Cosmo")
  expect reply.contains("CASE SOLVED") == (who == :agatha)
  expect reply.contains("you are RIGHT") == (who == :agatha)
  expect reply.contains("you are WRONG") == (who != :agatha)
}

test "giving up tells the answer, and quitting doesn't" {
  var game = small_game(), other = small_game()
  expect game.enter("give up").contains("it was Agatha") and game.ending == :lost
  expect not other.enter("quit").contains("Agatha") and other.ending == :left
}

test "everyone has a boast of their own" {
  var game = small_game()
  who = each(no_clues().party)
  expect game.enter("ask {who.title}").starts_with(who.title)
}

test "directions follow the passages" {
  var game = small_game()
  expect game.enter("left").contains("A rope leads down")
  expect game.enter("down").contains("THE BALLROOM")
  expect game.enter("right").contains("no way right")
  expect game.enter("left, up").contains("THE CHAPEL")
  expect game.enter("up").contains("nothing above")
  expect game.descent.minute == 3
}

test "someone who was hauled out can't go back, but can still win" {
  var game = small_game()
  expect game.enter("down" + ", wait".repeat(11)).contains("hauled out")
  expect game.enter("down").contains("hidden the rope")
  expect game.enter("name agatha").contains("you are RIGHT")
}

test "questions change nothing" (question: Question) {
  var game = small_game()
  _ = game.enter(each("look", "down, search wall", "down" + ", wait".repeat(11)))
  before = copy game
  expect not game.respond(:consult(question)).is_empty()
  expect game == before
}

test "doing as the hints say wins, and stays dry" {
  set_time_limit(120s)
  var game = Game(mystery.deal(each(Tide.all), each(1..=15)))
  while game.ending is none {
    hint = game.enter("hint")
    (_, some(advice)) = hint.cut_text("Try: ") else panic("a hint gave no advice")
    _ = game.enter(advice)
  }

  expect game.ending == :won and game.descent.whereabouts is :inside(_)
}
