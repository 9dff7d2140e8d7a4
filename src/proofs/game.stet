// The rules that compare two games. Nothing calls these functions: they're here for their claims.
part of game

// Two players who have done and found the same are told the same, whatever really happened in each
// one's cave, until they ask for the answer.
pub fn gives_nothing_away(take one: Game, take other: Game, command: Command) -> Bool {
  proved require identical(one.descent, other.descent), one.ending is none, other.ending is none
  proved require identical(one.jots, other.jots)
  proved require command is not :accuse(_) | :give_up
  claim result

  reply = one.respond(command)
  other_reply = other.respond(command)
  one.descent.evidence.clues != other.descent.evidence.clues
    or (reply == other_reply
      and one.descent == other.descent
      and one.ending == other.ending
      and one.jots == other.jots)
}

// Two players who differ only in their jots go on differing only in those, earn the same stars, and
// are told the same by each reply that doesn't list the jots.
pub fn jots_are_only_opinions(take one: Game, take other: Game, command: Command) -> Bool {
  proved require identical(one.mystery, other.mystery), identical(one.descent, other.descent)
  proved require one.hints == other.hints, one.ending is none, other.ending is none
  claim result

  reply = one.respond(command)
  other_reply = other.respond(command)
  lists_jots = command is :consult(:trail) | :jot(_, _) | :accuse(_) | :give_up
  (lists_jots or reply == other_reply)
    and one.descent == other.descent
    and one.hints == other.hints
    and one.ending == other.ending
    and one.score() == other.score()
}
