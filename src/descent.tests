import ./cast { Marks }
import ./samples { no_clues, small_evening }

fn Descent.take_step(edit self, action: Action) -> Outcome { @act(action, small_evening()) }

fn in_the_ballroom_at(minute: Int) -> Descent {
  var descent = Descent(no_clues())
  _ = descent.take_step(:climb_down)
  while descent.minute < minute { expect descent.take_step(:wait) == :waited }
  descent
}

test "the rope leads to the lowest chamber, and nothing happens before it" {
  var descent = Descent(no_clues())
  expect descent.take_step(each(Action.wait, :walk(0), :search(:wall))) == :refused(:not_down_yet)
  expect descent.take_step(:climb_down) == :arrived
  expect descent.whereabouts == :inside(3) and descent.minute == 1
}

test "a move takes a minute for each passage, and a search takes two" {
  var descent = in_the_ballroom_at(1)
  clue = Clue { chamber: 3, spot: :wall, marks: Marks(:braid, :bobble_hat) }
  expect descent.take_step(:search(:wall)) == :found(clue)
  expect descent.minute == 3 and descent.evidence.clues == [clue]
  expect descent.take_step(:walk(1)) == :arrived
  expect descent.minute == 5 and descent.whereabouts == :inside(1)
}

test "what can't be done costs nothing" {
  var descent = in_the_ballroom_at(8)
  _ = descent.take_step(:search(:wall))
  expect descent.take_step(:search(:wall)) == :refused(:searched(:wall))
  expect descent.take_step(:walk(3)) == :refused(:already_there)
  _ = descent.take_step(:walk(2))
  expect descent.take_step(:search(:pool)) == :refused(:spoiled(:pool))
  expect descent.take_step(:walk(3)) == :refused(:cut_off)
  expect descent.minute == 11
}

test "a search may use the last two minutes, and there's still time to step out" {
  var descent = in_the_ballroom_at(9)
  expect descent.minutes_left(3) == 2
  expect descent.take_step(:search(:pool)) is :found(_)
  expect descent.minutes_left(3) == 0
  expect descent.take_step(:walk(0)) == :arrived
  expect descent.minutes_left(3) is none
}

test "whoever lingers is hauled out, and keeps only the clues that they finished" {
  var descent = in_the_ballroom_at(8)
  _ = descent.take_step(:search(:wall))
  expect descent.take_step(:search(:pool)) == :caught_in(3)
  expect descent.whereabouts == :hauled_out
  expect descent.evidence.clues.map(clue => clue.spot) == [:wall]
  expect descent.take_step(each(Action.climb_down, :walk(0), :wait)) == :refused(:too_late)
}

test "waiting too long ends the same way" {
  var descent = in_the_ballroom_at(11)
  expect descent.take_step(:wait) == :caught_in(3)
}
