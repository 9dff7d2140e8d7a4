import ./samples { no_clues }

fn typed(line: Str) -> Command { parse(line, no_clues()) }

test "moving" {
  expect typed(each("up", "u", "go up", "  Climb UP! ")) == :go(:up)
  expect typed(each("left", "go west")) == :go(:left)
  expect typed(each("go to the Pantry", "pantry", "go p")) == :go_to(2)
  expect typed(each("go", "climb", "go sauna", "go up left")) == :consult(:unclear(:which_way))
}

test "a start that two chambers share names neither" {
  var evidence = no_clues()
  evidence.cave.chambers[0].room = :parlour
  expect parse("go pa", evidence) == :consult(:unclear(:which_way))
  expect parse("go par", evidence) == :go_to(0)
}

test "searching" {
  expect typed(each("search wall", "search the wall.", "s w", "wall", "look at wall"))
    == :search(:wall)
  expect typed(each("search", "search all", "search wall floor")) == :consult(:unclear(:which_spot))
}

test "an accusation takes the whole name of one of the party" {
  expect typed(each("name Edgar", "accuse edgar!")) == :accuse(:edgar)
  expect typed(each("name", "name e", "name gus", "name edgar cosmo"))
    == :consult(:unclear(:which_picker))
}

test "asking and thinking" {
  expect typed(each("ask hester", "talk to H")) == :consult(:ask(:hester))
  expect typed(each("think about Edgar", "t e", "edgar")) == :consult(:think(:edgar))
  expect typed(each("think", "think gus")) == :consult(:unclear(:which_person))
}

test "other words" {
  expect typed(each("", "  ", "look", "look around", "l")) == :consult(:look)
  expect typed("map") == :consult(:chart) and typed("notes") == :consult(:notes)
  expect typed("give up") == :give_up
  expect typed("QUIT") == :quit
  expect typed(each("dance", "pan", "give", "wait what", "the", "é"))
    == :consult(:unclear(:unknown))
}

test "a line with an unknown verb is free" (rest: Text) {
  expect typed("juggle {rest}") == :consult(:unclear(:unknown))
}
