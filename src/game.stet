// One sitting of the game: it takes commands, and returns what to say.
part proofs/game

import ./cast { Gatherer }
import ./cave { Direction }
import ./command { Command, Muddle, Question }
import ./debrief
import ./descent { Action, Descent }
import ./detective
import ./evening { Evening }
import ./evidence { Evidence }
import ./mystery { Mystery, Trip }
import ./notebook
import ./picture
import ./replay
import ./rules
import ./scene
import ./score { Score }
import ./story
import ./thinking
import ./trail { Jots }

pub type Ending = won | lost | left

pub type Game {
  mystery: Mystery,
  pub readonly descent: Descent,
  jots: Jots = Map(),
  hints: Size = 0,  // how many the player has asked for
  pub readonly ending: Ending? = none,
}
  // What really happened fits the evidence, from the deal and after every command.
  claim @descent.evidence.fits(@mystery.evening)
  claim @mystery.briefing().fits(@mystery.evening) and @mystery.runs_downhill()

pub fn Game.new(mystery: Mystery) -> Game {
  proved require mystery.briefing().fits(mystery.evening), mystery.runs_downhill()

  // The game is the case that was dealt, and starts where its fair trip does: at the hole, with the
  // whole tide to come and nothing found.
  claim identical(result.mystery, mystery) and result.ending is none
  claim result.descent.whereabouts is :at_the_hole and result.descent.evidence.clues.is_empty()
  claim result.descent.evidence.cave == mystery.cave
  claim result.descent.evidence.party == mystery.party
  claim result.hints == 0 and result.jots.is_empty()

  Game { mystery, descent: Descent(mystery.briefing()) }
}

// Returns the paragraphs of the reply.
pub fn Game.respond(edit self, command: Command) -> List<Text> {
  // There's one try. The replay tells the answer, so nothing may be typed after it.
  proved require @ending is none

  // Thinking is free.
  claim if command is :consult(_) { identical(self, old self) }

  // Every hint counts, and nothing else does.
  claim @hints == old @hints + if command is :hint { 1 } else { 0 }

  // Only the player changes a jot, and one at a time.
  claim if command is :jot(level, who) {
    @jots.get(level) == who
      and every other: Int { other == level or @jots.get(other) == (old @jots).get(other) }
  } else {
    identical(@jots, old @jots)
  }

  // Each command does what it says and no more.
  claim match action_meant(command, old @descent) {
    some(action) => rules.is_step(old @descent, action, @descent, @mystery.evening)
    none => identical(@descent, old @descent)
  }

  // Unless they ask to wait, nobody loses time just to be where they were and know what they knew.
  claim if command is not :wait and @descent.minute != old @descent.minute {
    @descent.whereabouts != old @descent.whereabouts
      or @descent.evidence.clues.size > old @descent.evidence.clues.size
  }

  // The player wins by naming the picker, and in no other way.
  claim (@ending == :won) == (command == :accuse(@mystery.evening.picker))
  claim identical(@mystery, old @mystery)

  // Only a name, giving up or quitting ends the game. Being hauled out doesn't.
  claim match command {
    :accuse(_) | :give_up => @ending is some(:won | :lost)
    :quit => @ending == :left
    else => @ending is none
  }

  match command {
    :go(direction) => @go(direction)
    :go_to(chamber) => @act(:walk(chamber))
    :search(spot) => @act(:search(spot))
    :wait => @act(:wait)
    :consult(question) => answer(question, @descent, @jots)
    :hint => {
      @hints += 1
      thinking.hint(@descent)
    }
    :jot(level, who) => @jot(level, who)
    :accuse(who) => @conclude(who)
    :give_up => @conclude(none)
    :quit => {
      @ending = :left
      ["You slip away home. Behind you, the argument goes on."]
    }
  }
}

fn Game.go(edit self, direction: Direction) -> List<Text> {
  :inside(here) = @descent.whereabouts else {
    if direction is :down { return @act(:climb_down) }
    return scene.look(@descent)
  }

  cave = @descent.evidence.cave
  if cave.neighbour(here, direction) is some(there) { return @act(:walk(there)) }
  if direction is :up and cave.chambers[here].level == 0 {
    ["There's nothing above but a crack full of listening ears. When you know, NAME someone."]
  } else {
    ["There's no way {direction.name} from here, as your lamp shows you just in time."]
  }
}

fn Game.act(edit self, action: Action) -> List<Text> {
  since = @descent.minute
  outcome = @descent.act(action, @mystery.evening)
  scene.report(@descent, outcome, since)
}

fn Game.jot(edit self, level: Int, who: Gatherer?) -> List<Text> {
  if who is some(carrier) { @jots[level] = carrier } else { _ = @jots.swap_remove(level) }
  trail.show(@jots, @descent.evidence)
}

fn Game.conclude(edit self, named: Gatherer?) -> List<Text> {
  @ending = if named == @mystery.evening.picker { :won } else { :lost }
  [story.verdict(named, @mystery.evening.picker)]
    + replay.tell(@descent.evidence.cave, @mystery.evening)
    + [story.epilogue(@mystery.evening.picker, @ending == :won)]
    + debrief.tell(@descent.evidence, @jots, @mystery.evening)
    + @score().tell()
}

fn Game.score(self) -> Score {
  // Only a win earns a star, and a guess never earns more than one.
  claim (result.stars() > 0) == (@ending == :won)
  claim every other: Evening {
    if result.stars() > 1 and @descent.evidence.fits(other) {
      other.picker == @mystery.evening.picker
    }
  }

  // Asking for a hint forfeits a star, and so does being hauled out or over par.
  claim result.has(:no_hints) == (result.has(:proof) and @hints == 0)
  claim result.has(:within_par)
    == (result.has(:proof)
      and @descent.whereabouts is not :hauled_out
      and @mystery.par() is some(par)
      and @descent.minute <= par)

  // Taking the hints' steps to their end without asking earns all four, however the toss-ups go.
  claim if detective.hint(@descent) returns told {
    every trip: Trip {
      if @mystery.follows_hints(Descent(@mystery.briefing()), trip.stops)
          and identical(trip.stops[trip.stops.size - 1], @descent)
          and told.advice() is none
          and @ending == :won
          and @hints == 0 {
        result.stars() == 4
      }
    }
  }

  par = @mystery.par() else panic("only fair cases are dealt")
  Score(@ending == :won, @descent, @hints, par)
}

// This isn't given the evening, so no answer can say more than the player has found.
fn answer(question: Question, descent: Descent, jots: Jots) -> List<Text> {
  evidence = descent.evidence
  match question {
    :look => scene.look(descent)
    :chart => [notebook.chart(descent)]
    :notes => [notebook.notes(evidence)]
    :cast => [notebook.cast_list(evidence.party)]
    :ask(who) => [story.boast(who)]
    :think(who) => thinking.think_about(who, evidence)
    :picture(chamber) => [
      picture.tell(chamber, descent) else clarification(:which_chamber, evidence),
    ]
    :trail => trail.show(jots, evidence)
    :help => story.help(evidence)
    :unclear(muddle) => [clarification(muddle, evidence)]
  }
}

fn clarification(muddle: Muddle, evidence: Evidence) -> Text {
  names = thinking.any_of(evidence.party)
  levels = evidence.cave.level_count()
  match muddle {
    :which_way => "Go where? Say UP, DOWN, LEFT or RIGHT, or GO and the name of a chamber."
    :which_chamber => "Picture where? Say PICTURE and the name of a chamber."
    :which_spot => "One spot at a time: SEARCH WALL, SEARCH FLOOR or SEARCH POOL."
    :which_person => "Whom do you have in mind? Add a name, or its first letter: {names}."
    :which_picker => "You get one try, so give one whole name: {names}."
    :which_jot => "Say TRAIL alone, or with a level from 1 to {levels} and then a name or CLEAR."
    :unknown => "That gets you nowhere, but at least it's free. HELP lists the commands."
  }
}

// Returns what a command asks the player to do in the cave, for the claims on `respond`.
spec fn action_meant(command: Command, descent: Descent) -> Action? {
  match command {
    :go(direction) => match descent.whereabouts {
      :inside(here) => :walk(try descent.evidence.cave.neighbour(here, direction))
      :at_the_hole | :hauled_out => if direction is :down { :climb_down } else { none }
    }
    :go_to(chamber) => :walk(chamber)
    :search(spot) => :search(spot)
    :wait => :wait
    :consult(_) | :hint | :jot(_, _) | :accuse(_) | :give_up | :quit => none
  }
}
