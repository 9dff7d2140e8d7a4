import cli
import io
import ./cave { Tide }
import ./command
import ./game { Game }
import ./mystery
import ./prose
import ./scene
import ./story

// A fresh case gets a number that's short enough to pass on to a friend.
const fresh_cases = 99_999

// Whose Bucket Is This: a slapstick mystery beneath the sea ice.
data Options {
  tide: Tide = :ordinary,  // how hard it is
  number: Int?,            // play case N, and not a fresh one
}

Options is cli.Cli { tide as "--tide", number as "--case N" }

fn main() -> u8 {
  // However a game ends, the player can replay it: before it starts, they've either given its
  // options or been told them.
  claim before play(tide, played) {
    (any cli.read<Options> returned given { given.tide == tide and given.number == played })
      or io.printed() == "A fresh case: --tide {tide.name} --case {played}\n\n".bytes
  }

  options = cli.read<Options>("bucket") catch e { return cli.report(e) }
  number = options.number else (1 + Random.below(fresh_cases))
  if options.number is none {
    Console.print("A fresh case: {options_for(options.tide, number)}\n")
  }

  play(options.tide, number) catch e { return io.report(1, "bucket: {e}") }
  0
}

fn play(tide: Tide, number: Int) {
  var game = Game(mystery.deal(tide, number)), input = io.stdin()
  say(story.opening(game.descent.evidence))
  while game.ending is none {
    Console.print(scene.status(game.descent))
    typed = match input.read_line() {
      some(line) => command.parse(line.utf8_lossy(), game.descent.evidence)
      none => :quit
    }

    Console.print("")
    say(game.respond(typed))
  }

  Console.print("To play this case again: {options_for(tide, number)}")
}

fn options_for(tide: Tide, number: Int) -> Text { "--tide {tide.name} --case {number}" }

fn say(paragraphs: [Text]) { Console.print(prose.page(paragraphs) + "\n") }
