import ./cave { Chamber }
import ./rooms { Room }
import ./samples { no_clues }

fn typed(line: Str) -> Command { parse(line, no_clues()) }

test "moving" {
  expect typed(each("up", "u", "go up", "  Climb UP! ")) == :go(:up)
  expect typed(each("left", "go west")) == :go(:left)
  expect typed(each("go to the Pantry", "pantry", "go pa")) == :go_to(2)
  expect typed(each("go", "climb", "go sauna", "go up left")) == :consult(:unclear(:which_way))
}

test "a start that two chambers share names neither" {
  var evidence = no_clues()
  evidence.cave.chambers[0].room = :parlour
  expect parse("go pa", evidence) == :consult(:unclear(:which_way))
  expect parse("go par", evidence) == :go_to(0)
}

test "go l could mean left, so it doesn't set off for the Library" {
  expect typed("go l") == :consult(:unclear(:which_way))
  expect typed("go li") == :go_to(0)
}

test "searching" {
  expect typed(each("search wall", "search the wall.", "s w", "wall", "look at wall"))
    == :search(:wall)
  expect typed(each("search", "search all", "search wall floor")) == :consult(:unclear(:which_spot))
}

test "an accusation takes the whole name of one of the party" {
  expect typed(each("name Edgar", "accuse edgar!")) == :accuse(:edgar)
  expect typed(each("name", "name e", "name gus", "name edgar cosmo"))
    == :consult(:unclear(:which_picker))
}

test "asking and thinking" {
  expect typed(each("ask hester", "talk to H")) == :consult(:ask(:hester))
  expect typed(each("think about Edgar", "t e", "edgar")) == :consult(:think(:edgar))
  expect typed(each("think", "think gus")) == :consult(:unclear(:which_person))
}

test "picturing" {
  expect typed(each("picture", "Picture, please!")) == :consult(:picture(none))
  expect typed(each("picture pantry", "PICTURE THE PANTRY!", "picture pa")) == :consult(:picture(2))
  rest = each("p", "sauna", "edgar", "up", "wall", "pantries", "pantry chapel", "é")
  expect typed("picture {rest}") == :consult(:unclear(:which_chamber))
}

test "a chamber's name is cut short after picture just as after go" {
  room = each(Room.all)
  evidence = everything()
  for size in 1..=room.name.size {
    start = room.name[..size]
    meant: Question = if parse("go {start}", evidence) is :go_to(_) {
      :picture(Int(room))
    } else {
      :unclear(:which_chamber)
    }

    expect parse("picture {start}", evidence) == :consult(meant)
  }
}

test "a lone the after go or picture does what th does, whatever chambers there are" {
  evidence = cave_of(each(Room.all))
  for verb in ["go", "walk", "climb", "move", "picture", "Please go,"] {
    for word in ["the", "THE!", "the ..."] {
      expect parse("{verb} {word}", evidence) == parse("{verb} th", evidence)
    }
  }
}

test "everywhere else, the is skipped" {
  evidence = everything()
  for rest in ["to the", "the the", "the please"] {
    expect parse("go {rest}", evidence) == :consult(:unclear(:which_way))
    expect parse("picture {rest}", evidence) == :consult(:picture(none))
  }

  for verb in ["look", "search", "think", "ask", "trail", "name", "wait", "up", "hint"] {
    expect parse("{verb} the", evidence) == parse(verb, evidence)
  }

  expect parse("the picture", evidence) == :consult(:picture(none))
  expect parse("the", evidence) == :consult(:unclear(:unknown))
}

test "a jot takes a level of this cave, and then one of the party or clear" {
  expect typed(each("trail", "Trail?")) == :consult(:trail)
  expect typed(each("trail 2 edgar", "trail 2 e", "TRAIL 2, Edg.")) == :jot(1, :edgar)
  expect typed("trail 1 c") == :jot(0, :cosmo) and typed("trail 1 clear") == :jot(0, none)
}

test "anything else after trail asks for the form" {
  rest = each(
    "0 edgar",
    "3 edgar",
    "-1 edgar",
    "+1 edgar",
    "01 edgar",
    "99999999999999999999 edgar",
    "one edgar",
    "1",
    "edgar",
    "clear",
    "edgar 1",
    "1 gus",
    "1 cl",
    "3 clear",
    "1 edgar cosmo",
    "1 clear edgar",
  )
  expect typed("trail {rest}") == :consult(:unclear(:which_jot))
}

test "other words" {
  expect typed(each("", "  ", "look", "look around", "l")) == :consult(:look)
  expect typed("map") == :consult(:chart) and typed("notes") == :consult(:notes)
  expect typed("give up") == :give_up
  expect typed("QUIT") == :quit
  expect typed(each("dance", "pan", "give", "wait what", "the", "é"))
    == :consult(:unclear(:unknown))
}

test "a line with an unknown verb is free" (rest: Text) {
  expect typed("juggle {rest}") == :consult(:unclear(:unknown))
}

// Has every room and every gatherer, so that a name that can't be told from another shows up.
fn everything() -> Evidence {
  var evidence = Evidence { ..no_clues(), party: Gatherer.all.list() }
  evidence.cave.chambers =
    Room.all.map(room => Chamber { room, level: 0, column: Int(room), has_climb: false })
  evidence
}

test "whatever the game calls a chamber, a spot or a person can be typed" {
  evidence = everything()
  for n, room in Room.all {
    for line in ["go {room.title}", "{room.title}"] { expect parse(line, evidence) == :go_to(n) }
  }

  for spot in Spot.all {
    expect parse("search {spot.name}", evidence) == :search(spot)
  }

  for way in Direction.all { expect parse(way.name, evidence) == :go(way) }
  for who in Gatherer.all {
    expect parse("name {who.title}", evidence) == :accuse(who)
    expect parse("t {who.title[..1]}", evidence) == :consult(:think(who))
  }

  for (line, meant) in [
    ("wait", Command.wait),
    ("cast", :consult(:cast)),
    ("help", :consult(:help)),
    ("hint", :hint),
  ] {
    expect parse(line, evidence) == meant
  }
}

// Returns the word cut short, and with each letter dropped, doubled or swapped with the next.
fn slips(word: Str) -> List<Text> {
  var found = List<Text>()
  for at in 0..word.size {
    (before, letter, after) = (word[..at], word[at..at + 1], word[at + 1..])
    found.extend(["{before}", "{before}{after}", "{before}{letter}{letter}{after}"])
    if not after.is_empty() { found.push("{before}{after[..1]}{letter}{after[1..]}") }
  }

  found.filter(slip => slip != word)
}

test "a slip of the finger is free, unless it still means the same" {
  evidence = everything()
  words = Room.all.map(room => room.name)
    + Spot.all.map(spot => spot.name)
    + Direction.all.map(way => way.name)
    + [
      "wait", "quit", "give up", "look", "map", "notes", "cast", "picture", "trail", "hint", "help",
    ]
  for word in words {
    for slip in slips(word) {
      read_as = parse(slip, evidence)
      expect read_as is :consult(_) or read_as == parse(word, evidence)
    }
  }
}

// A room is easiest to mistake when no other room shares its start, so each gets a cave to itself.
fn cave_of(room: Room) -> Evidence {
  var evidence = no_clues()
  evidence.cave.chambers = [Chamber { room, level: 0, column: 0, has_climb: false }]
  evidence
}

test "a slip in a direction means that direction or is free, whatever chambers there are" {
  evidence = cave_of(each(Room.all))
  for word in Direction.all.map(way => way.name) + ["west", "east", "u", "d", "r"] {
    way = direction(word) else panic("these are all directions")
    for verb in ["go", "walk", "climb", "move", "go to the"] {
      for slip in slips(word) {
        read_as = parse("{verb} {slip}", evidence)
        expect read_as == :go(way) or read_as == :consult(:unclear(:which_way))
      }
    }
  }
}

test "one letter never names a chamber, and two or more do" {
  room = each(Room.all)
  expect parse("go {room.name[..1]}", cave_of(room)) == :consult(:unclear(:which_way))
  for size in 2..=room.name.size {
    start = room.name[..size]
    for verb in ["go", "walk", "climb", "move"] {
      expect parse("{verb} {start}", cave_of(room)) == :go_to(0)
    }

    expect parse("picture {start}", cave_of(room)) == :consult(:picture(0))
  }
}

test "no start of a person's or a spot's name is skipped as filler" {
  for who in Gatherer.all {
    for size in 1..=who.name.size {
      expect parse("think {who.name[..size]}", everything()) == :consult(:think(who))
    }
  }

  for spot in Spot.all {
    for size in 1..=spot.name.size { expect typed("search {spot.name[..size]}") == :search(spot) }
  }
}

test "a mistyped name never uses up the one try" {
  for slip in slips(each(Gatherer.all).name) {
    expect parse("name {slip}", everything()) == :consult(:unclear(:which_picker))
  }
}
