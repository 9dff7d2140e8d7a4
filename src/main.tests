// These tests run the real main on a simulated machine.
import server/scenarios { becomes_true, run_command, start_command }
import ./replay
import ./samples { astray_in_case_71 }

fn with_game(session: fn()) { scenarios.run(main, autostart: false, session) }

// A typed line, its reply, and the status line after that. Once the game is over, the line about
// playing again takes the place of the status.
data Turn { typed: Text, reply: Text, status: Text }

// Plays a whole game. The lines are separated by commas or line breaks, and the last has to end it.
fn turns_of(options: Str, lines: Str) -> List<Turn> {
  input = lines.replace(", ", "\n")
  played = run_command(options, input: input)
  expect played.exit_code == 0 and played.stdout.ends_with("\n")

  typed = input.lines()
  paragraphs = played.stdout.trim_suffix("\n").split_text("\n\n").list()
  statuses = List.filled_by(paragraphs.size, at => at).filter(at => is_status(paragraphs[at]))
  expect statuses.size == typed.size + 1 and statuses.last() == paragraphs.size - 1
  List.filled_by(typed.size, n => Turn {
    typed: typed[n],
    reply: paragraphs[statuses[n] + 1..statuses[n + 1]].join("\n\n"),
    status: paragraphs[statuses[n + 1]],
  })
}

fn is_status(paragraph: Str) -> Bool {
  paragraph.starts_with("[") or paragraph.starts_with("To play this case again")
}

test "a fresh case says how to play it again, in its first line and its last" with scenarios {
  with_game(() => {
    input = "down\nsearch wall\ngive up\n"
    fresh = run_command(each("", "--tide neap", "--tide spring"), input: input)
    (first_line, some(rest)) = fresh.stdout.cut_text("\n\n") else panic("the game has paragraphs")
    options = first_line.trim_prefix("A fresh case: ")
    expect run_command(options, input: input) == scenarios.CommandResult { ..fresh, stdout: rest }
    expect rest.starts_with("WHOSE BUCKET IS THIS\n")
    expect rest.ends_with("\nTo play this case again: {options}\n")
  })
}

test "Ctrl-C doesn't lose a fresh case" with scenarios {
  with_game(() => {
    fresh = start_command("", has_terminal: each(true, false))
    fresh.type_text("down\n")
    expect becomes_true(1s, () => fresh.stdout().contains("has 10 minutes left"))
    fresh.signal(:int)
    expect fresh.wait_for_exit(1s) is not none
    expect fresh.stdout().starts_with("A fresh case: --tide ordinary --case ")
  })
}

test "the options choose the same case as ever, and the tide is ordinary by default"
    with scenarios {
  with_game(() => {
    (options, journey) = each(
      ("--case 42 --tide neap", "Fenna > Barnaby > Agatha > Fenna"),
      ("--case 42", "Edgar > Agatha > Gus > Cosmo"),
      ("--case 42 --tide ordinary", "Edgar > Agatha > Gus > Cosmo"),
      ("--case 42 --tide spring", "Cosmo > Barnaby > Gus > Agatha > Ivo"),
    )
    played = run_command(options, input: "give up\n")
    expect played.stdout.lines().has("The bucket's journey: {journey}.")
  })
}

test "any number plays its own case" with scenarios {
  with_game(() => {
    number = each(0, -1, 99_999, Int.max_value(), Int.min_value())
    dealt = mystery.deal(:spring, number)
    played = run_command("--tide spring --case {number}", input: "give up\n")
    expect played.stdout.contains(prose.page(replay.tell(dealt.cave, dealt.evening)))
    expect played.stdout.ends_with("--tide spring --case {number}\n")
  })
}

test "the end of the input ends the game, with no spoiler" with scenarios {
  with_game(() => {
    ended = run_command("--case 1", input: "down")
    expect ended == run_command("--case 1", input: "down\r\nquit\nlook\n")
    expect ended.exit_code == 0 and ended.stdout.contains("the argument goes on")
  })
}

test "the first name is the only one that counts, and winning and losing both exit with 0"
    with scenarios {
  with_game(() => {
    won = run_command("--case 42", input: "name edgar\nname cosmo\n")
    expect won.exit_code == 0 and won.stdout.contains("you are RIGHT")
    expect won == run_command("--case 42", input: "name edgar\n")

    ending = each("name cosmo", "give up")
    lost = run_command("--case 42", input: "{ending}\nname edgar\n")
    expect lost.exit_code == 0 and not lost.stdout.contains("you are RIGHT")
    expect lost == run_command("--case 42", input: "{ending}\n")
  })
}

test "a bad option is refused" with scenarios {
  with_game(() => {
    refused = run_command(each("--tide tsunami", "--case many", "extra"))
    expect refused.exit_code == 2 and refused.stdout == ""
  })
}

// Returns the debrief that these lines end with, less its heading.
fn debrief_after(options: Str, lines: Str) -> Text {
  ending = turns_of(options, lines).last() else panic("a line was typed")
  expect ending.status == "To play this case again: {options}"
  ending.reply.cut_text("\n\nHOW YOU DID\n\n").1 else panic("there's no debrief")
}

test "a blind guess in case 42 earns one star" with scenarios {
  with_game(() => {
    lines = "name edgar"
    expect debrief_after("--tide ordinary --case 42", lines) == """
        LEVEL  CARRIED IN BY  SWAPPED IN  YOUR CLUES  YOU JOTTED
        4      Gus            Organ       allowed 7   -
        3      Agatha         Scullery    allowed 7   -
        2      Edgar          Library     allowed 7   -
        1      Edgar          (kept)      allowed 7   -

      Level 4 needed at least two more searches.

        *  Named the picker
        -  ...with proof
        -  ...with proof and no hints (you asked for 0)
        -  ...with proof and within par (50 minutes: you took 0)

      1 star out of 4. Your rank: Lucky Limpet.
      """
  })
}

test "proof at par, with no hints, earns four stars" with scenarios {
  with_game(() => {
    lines = """
      down, search floor, trail 3 edgar, go theatre, search wall, search floor, think barnaby
      trail, go alley, search wall, go nursery, search wall, search floor, trail 2 b, go chapel
      search floor, search pool, search wall, trail 1 cos, name cosmo
      """
    expect debrief_after("--tide neap --case 3", lines) == """
        LEVEL  CARRIED IN BY  SWAPPED IN  YOUR CLUES  YOU JOTTED
        3      Edgar          Theatre     proved it   Edgar
        2      Barnaby        Nursery     proved it   Barnaby
        1      Cosmo          Chapel      proved it   Cosmo

        *  Named the picker
        *  ...with proof
        *  ...with proof and no hints (you asked for 0)
        *  ...with proof and within par (24 minutes: you took 24)

      4 stars out of 4. Your rank: Grand Inspector of Buckets.
      """
  })
}

test "a minute over par loses a star" with scenarios {
  with_game(() => {
    lines = """
      down, search floor, go theatre, search wall, search floor, go alley, search wall, go nursery
      search wall, search floor, go chapel, search floor, search pool, search wall, wait
      name cosmo
      """
    expect debrief_after("--tide neap --case 3", lines) == """
        LEVEL  CARRIED IN BY  SWAPPED IN  YOUR CLUES  YOU JOTTED
        3      Edgar          Theatre     proved it   -
        2      Barnaby        Nursery     proved it   -
        1      Cosmo          Chapel      proved it   -

        *  Named the picker
        *  ...with proof
        *  ...with proof and no hints (you asked for 0)
        -  ...with proof and within par (24 minutes: you took 25)

      3 stars out of 4. Your rank: Chief Winkler.
      """
  })
}

const proof_of_neap_case_2 = """
  down, search floor, go parlour, search floor, search wall, go alley, search wall, go scullery
  search floor, search pool, go gullet, search floor, search wall, go theatre, search pool
  """

test "a hint at the hole and being hauled out each lose a star" with scenarios {
  with_game(() => {
    lines = "hint, {proof_of_neap_case_2}, {"wait, ".repeat(12)}trail 1 edgar, name agatha"
    expect debrief_after("--tide neap --case 2", lines) == """
        LEVEL  CARRIED IN BY  SWAPPED IN  YOUR CLUES  YOU JOTTED
        3      Edgar          Parlour     proved it   -
        2      Agatha         Scullery    proved it   -
        1      Agatha         (kept)      proved it   Edgar (wrong)

        *  Named the picker
        *  ...with proof
        -  ...with proof and no hints (you asked for 1)
        -  ...with proof and within par (24 minutes: you were hauled out)

      2 stars out of 4. Your rank: Able Paddler.
      """
  })
}

test "a loss shows the wrong jots, and the search that was missed" with scenarios {
  with_game(() => {
    lines = """
      {astray_in_case_71}, trail 4 edgar, trail 1 edgar, trail 3 edgar, trail 2 fenna, trail 2 cosmo
      trail 3 ivo, name edgar
      """
    expect debrief_after("--tide ordinary --case 71", lines) == """
        LEVEL  CARRIED IN BY  SWAPPED IN  YOUR CLUES  YOU JOTTED
        4      Edgar          Bakery      proved it   Edgar
        3      Edgar          (kept)      allowed 2   Ivo (wrong)
        2      Gus            Chapel      allowed 2   Cosmo (wrong)
        1      Hester         Scullery    allowed 2   Edgar (wrong)

      One more search would have proved level 3: the pool of the Sauna.

        -  Named the picker
        -  ...with proof
        -  ...with proof and no hints (you asked for 0)
        -  ...with proof and within par (55 minutes: you took 59)

      0 stars out of 4. Your rank: Bait.
      """
  })
}

test "giving up gets a debrief too" with scenarios {
  with_game(() => {
    lines = """
      down, search wall, search floor, go ballroom, search floor, go pantry, search floor
      search wall, go bakery, search wall, hint, hint, trail 5 ivo, trail 4 gus, give up
      """
    expect debrief_after("--tide spring --case 5", lines) == """
        LEVEL  CARRIED IN BY  SWAPPED IN  YOUR CLUES  YOU JOTTED
        5      Ivo            Cloakroom   proved it   Ivo
        4      Edgar          Pantry      proved it   Gus (wrong)
        3      Gus            Bakery      allowed 7   -
        2      Agatha         Armoury     allowed 8   -
        1      Agatha         (kept)      allowed 8   -

      One more search would have proved level 3: the pool of the Bakery.

        -  Named the picker
        -  ...with proof
        -  ...with proof and no hints (you asked for 2)
        -  ...with proof and within par (48 minutes: you took 16)

      0 stars out of 4. Your rank: Bait.
      """
  })
}

test "the wrong name earns nothing, even with proof" with scenarios {
  with_game(() => {
    lines = "{proof_of_neap_case_2}, trail 1 agatha, name cosmo"
    expect debrief_after("--tide neap --case 2", lines) == """
        LEVEL  CARRIED IN BY  SWAPPED IN  YOUR CLUES  YOU JOTTED
        3      Edgar          Parlour     proved it   -
        2      Agatha         Scullery    proved it   -
        1      Agatha         (kept)      proved it   Agatha

        -  Named the picker
        -  ...with proof
        -  ...with proof and no hints (you asked for 0)
        -  ...with proof and within par (24 minutes: you took 24)

      0 stars out of 4. Your rank: Bait.
      """
  })
}

test "a hint counts after being hauled out" with scenarios {
  with_game(() => {
    lines = """
      down, wait, wait, wait, wait, wait, wait, wait, wait, wait, look wall, hint, name dorrit
      """
    expect debrief_after("--tide neap --case 1", lines) == """
        LEVEL  CARRIED IN BY  SWAPPED IN  YOUR CLUES  YOU JOTTED
        3      Cosmo          (kept)      allowed 5   -
        2      Edgar          Armoury     allowed 5   -
        1      Dorrit         Nursery     allowed 5   -

      Level 3 needed at least two more searches.

        *  Named the picker
        -  ...with proof
        -  ...with proof and no hints (you asked for 1)
        -  ...with proof and within par (25 minutes: you were hauled out)

      1 star out of 4. Your rank: Lucky Limpet.
      """
  })
}

const at_the_hole = "[At the hole. The clock starts when you go DOWN.]"

test "the trail can be kept at the hole, and anything else after it is told the form"
    with scenarios {
  with_game(() => {
    form = "Say TRAIL alone, or with a level from 1 to 4 and then a name or CLEAR."
    script: List<(Text, Text)> = [
      ("trail", trail_with("-")),
      ("trail 3 gus", trail_with("Gus            possible")),
      ("trail 3 i", trail_with("Ivo            possible")),
      ("trail 5 gus", form),
      ("trail 0 gus", form),
      ("trail 3", form),
      ("trail gus", form),
      ("trail 3 fenna", form),
      ("trail", trail_with("Ivo            possible")),
      ("trail 3 clear", trail_with("-")),
      ("trail 3 clear", trail_with("-")),
    ]
    turns = turns_of("--case 42", script.map(((typed, _)) => typed).join(", ") + ", quit")
    expect turns[..script.size]
      == script.map(((typed, reply)) => Turn { typed, reply, status: at_the_hole })
  })
}

fn trail_with(level_3: Str) -> Text {
  """
    Cosmo came up with the bucket.

      LEVEL  CARRIED IN BY  YOUR CLUES SAY
      4      -
      3      {level_3}
      2      -
      1      -
    """
}

// Returns the reply to each picture. Every other turn has to be just as in a game without them.
fn pictures_in(options: Str, lines: Str) -> List<Text> {
  turns = turns_of(options, lines)
  others = turns.filter(turn => not turn.is_picture())
  expect others == turns_of(options, others.map(turn => turn.typed).join(", "))
  turns.filter(turn => turn.is_picture()).map(turn => turn.reply)
}

fn Turn.is_picture(self) -> Bool { @typed.lower_ascii().starts_with("picture") }

const picture_where = "Picture where? Say PICTURE and the name of a chamber."

const armoury_in_case_42 = """
  In the Armoury, Barnaby runs into Edgar. They sit down hard, and forty
  icicles drop in a neat outline around them.
  """

test "a chamber is pictured once all three spots are searched" with scenarios {
  with_game(() => {
    lines = """
      down, picture, search wall, search floor, picture, search pool, picture, picture armoury, quit
      """
    not_yet = "You can't picture the Armoury yet."
    expect pictures_in("--tide ordinary --case 42", lines)
      == [not_yet, not_yet, armoury_in_case_42, armoury_in_case_42]
  })
}

test "a picture doesn't wait for a spoiled spot" with scenarios {
  with_game(() => {
    lines =
      "down, search floor, picture, search pool, picture, go theatre, picture, picture sa, quit"
    sauna = """
      In the Sauna, Cosmo runs into Gus. They sit down hard in the warm spring,
      and stay a little longer than they need to.
      """
    expect pictures_in("--tide neap --case 3", lines)
      == ["You can't picture the Sauna yet.", sauna, "You can't picture the Theatre yet.", sauna]
  })
}

fn unsettled(room: Str, pairs: Str) -> Text {
  """
    The {room} has no more to show, and your clues don't settle who fell there.
    It could be {pairs}.
    """
}

test "a chamber with no more to show lists the pairs that fit, whichever is true" with scenarios {
  with_game(() => {
    expect pictures_in("--tide spring --case 3", "down, go sauna, s f, picture, s p, picture, quit")
      == [
        "You can't picture the Sauna yet.",
        unsettled("Sauna", "Barnaby with Gus, or Dorrit with Edgar"),
      ]
    expect pictures_in("--tide neap --case 47", "down, search wall, search floor, picture, give up")
      == [unsettled("Gullet", "Barnaby with Ivo, or Cosmo with Hester")]
  })
}

test "a list of pairs becomes a picture once another chamber settles it" with scenarios {
  with_game(() => {
    lines = "down, s f, s p, picture, right, s w, s f, s p, picture sauna, quit"
    sauna = """
      In the Sauna, Agatha runs into Edgar. They sit down hard in the warm spring,
      and stay a little longer than they need to.
      """
    expect pictures_in("--tide ordinary --case 1", lines)
      == [unsettled("Sauna", "Agatha with Edgar, or Gus with Hester"), sauna]
  })
}

test "picture asks where, unless it's given one chamber of this cave" with scenarios {
  with_game(() => {
    lines = """
      picture, picture armoury, picture o, picture or, picture ba, picture chapel, picture gus
      PICTURE THE SAUNA!, quit
      """
    expect pictures_in("--tide ordinary --case 42", lines) == [
      picture_where,
      "You can't picture the Armoury yet.",
      picture_where,
      "You can't picture the Organ yet.",
      picture_where,
      picture_where,
      picture_where,
      "You can't picture the Sauna yet.",
    ]
  })
}

test "a flooded chamber can be pictured" with scenarios {
  with_game(() => {
    lines = """
      down, search wall, search floor, search pool, left, search floor, wait, wait, picture arm
      picture, quit
      """
    expect pictures_in("--tide ordinary --case 42", lines)
      == [armoury_in_case_42, "You can't picture the Sauna yet."]
  })
}

test "someone who was hauled out can picture a chamber by name" with scenarios {
  with_game(() => {
    lines = "down, search wall, search pool, {"wait, ".repeat(7)}picture, picture laundry, give up"
    laundry = """
      In the Laundry, Dorrit runs into Fenna. They go through the kelp on a fast
      spin, and sit down hard.
      """
    expect pictures_in("--tide spring --case 4", lines) == [picture_where, laundry]
  })
}

test "picturing forfeits no star" with scenarios {
  with_game(() => {
    lines = """
      down, search floor, go theatre, search wall, search floor, go alley, search wall, go nursery
      search wall, search floor, go chapel, search floor, search pool, search wall, picture
      picture nursery, name cosmo
      """
    chapel = """
      In the Chapel, Barnaby runs into Cosmo. They sit down hard. The echo keeps
      the word going for a full minute.
      """
    expect pictures_in("--tide neap --case 3", lines)
      == [chapel, "You can't picture the Nursery yet."]
    expect debrief_after("--tide neap --case 3", lines).contains("4 stars out of 4")
  })
}

test "go the and picture the mean the Theatre" with scenarios {
  with_game(() => {
    lines = "down, go to the, go the, s w, s f, s p, left, picture the, picture, quit"
    theatre = """
      In the Theatre, Barnaby runs into Dorrit. They sit down hard, centre stage.
      The anemones go wild.
      """
    expect pictures_in("--case 1", lines) == [theatre, "You can't picture the Boudoir yet."]

    turns = turns_of("--case 1", lines)
    expect turns[1].reply.starts_with("Go where?") and turns[2].reply.starts_with("THE THEATRE")
  })
}

test "picture the sauna still means the Sauna" with scenarios {
  with_game(() => {
    lines = "down, s f, s p, {"wait, ".repeat(7)}picture the sauna, picture the, quit"
    expect pictures_in("--case 1", lines) == [
      unsettled("Sauna", "Agatha with Edgar, or Gus with Hester"),
      "You can't picture the Theatre yet.",
    ]
  })
}

test "in a cave with no Theatre, go the and picture the ask where for free" with scenarios {
  with_game(() => {
    turns = turns_of("--tide neap --case 6", "down, go the, picture the, picture, quit")[1..4]
    expect turns.all(turn => turn.status == "[The Ballroom has 10 minutes left.]")
    expect turns.map(turn => turn.reply) == [
      "Go where? Say UP, DOWN, LEFT or RIGHT, or GO and the name of a chamber.",
      picture_where,
      "You can't picture the Ballroom yet.",
    ]
  })
}

fn transcript(turns: [Turn]) -> Text {
  turns.map(turn => "> {turn.typed}\n{turn.reply}").join("\n\n")
}

test "the help, the cast, the map, the notes and the boasts can be had at the hole" with scenarios {
  with_game(() => {
    lines = "help, cast, map, notes, think barnaby, look, ask cosmo, talk to e, quit"
    turns = turns_of("--tide neap --case 3", lines)
    expect turns[0].reply == prose.page(story.help(mystery.deal(:neap, 3).briefing()))
    expect transcript(turns[1..]) == """
      > cast
        WHO      HEAD (wall)  FEET (floor)  SNACK (pool)
        Barnaby  braid        clogs         pickle
        Cosmo    braid        flippers      toffee
        Edgar    bobble hat   clogs         toffee
        Gus      saucepan     one boot      toffee
        Ivo      saucepan     flippers      pickle

      > map
        Level 1   Chapel ---------- Parlour
                  35 min            41 min
                    |
        Level 2   Alley ----------- Nursery
                  29 min            23 min
                    |
        Level 3   Theatre --------- Sauna
                  17 min            11 min
                                    wall spoiled

      > notes
      Your notebook is blank. SEARCH something.

      > think barnaby
      Barnaby: braid, clogs, pickle.

      You have no marks to hold that against yet.

      > look
      You stand at the hole in the ice. A rope leads down into the dark.

      > ask cosmo
      Cosmo can hold his breath for six minutes, and it's the only time he isn't
      explaining. "Mine. You can't reach mussels like those without flippers.
      Shall I tell you why?"

      > talk to e
      Edgar has the finest knife hand on the coast, and has been on the same bag
      of toffee since autumn. "Mmf mmn," he says, with real feeling, pointing at
      the bucket and then at himself.

      > quit
      You slip away home. Behind you, the argument goes on.
      """
  })
}

test "the map, the notes and thinking keep up with a trip" with scenarios {
  with_game(() => {
    lines = """
      down, search wall, search floor, left, search pool, go scullery, search floor, wait, wait
      map, notes, think cosmo, t g, agatha, look, quit
      """
    turns = turns_of("--tide ordinary --case 42", lines)
    expect transcript(turns[9..15]) == """
      > map
        Level 1   Aquarium -------- Ballroom -------- Parlour
                  47 min            42 min            52 min
                    |                                   |
        Level 2   Library --------- Cloakroom ------- Bakery
                  32 min            27 min            37 min
                                                      floor spoiled
                    |                 |                 |
        Level 3   Alley ----------- Laundry --------- Scullery (YOU)
                  17 min            12 min            22 min
                                    floor spoiled     wall spoiled
                    |                 |
        Level 4   Organ ----------- Sauna ----------- ~Armoury~
                  7 min             2 min             flooded
                                    wall spoiled

      > notes
        LEVEL 4   WALL                FLOOR                POOL
        Organ     not searched        not searched         not searched
        Sauna     spoiled             not searched         sandwich + pickle
        Armoury   braid + bobble hat  clogs + clogs        not searched
        LEVEL 3   WALL                FLOOR                POOL
        Alley     not searched        not searched         not searched
        Laundry   not searched        spoiled              not searched
        Scullery  spoiled             one boot + one boot  not searched

      > think cosmo
      Cosmo: braid, flippers, toffee. Taking each chamber by itself:

        Level 4  Armoury    no: the floor shows no flippers
        Level 4  Sauna      no: the pool shows no toffee
        Level 3  Scullery   no: the floor shows no flippers

      > t g
      Gus: saucepan, one boot, toffee. Taking each chamber by itself:

        Level 4  Armoury    no: the wall shows no saucepan
        Level 4  Sauna      no: the pool shows no toffee
        Level 3  Scullery   maybe, with Agatha or Dorrit

      > agatha
      Agatha: braid, one boot, sandwich. Taking each chamber by itself:

        Level 4  Armoury    no: the floor shows no one boot
        Level 4  Sauna      YES, with Barnaby, Dorrit or Ivo
        Level 3  Scullery   maybe, with Dorrit or Gus

      > look
      THE SCULLERY, level 3. Empty shells are stacked like dirty plates. The wall
      is all barnacles, and takes no dents.

        wall   spoiled
        floor  one boot + one boot
        pool   not searched
        up     to the Bakery (37 min)
        left   to the Laundry (12 min)
      """
  })
}

test "a move or a search that's refused says why, and is free" with scenarios {
  with_game(() => {
    lines = """
      search wall, wait, go sauna, left, down, go sauna, down, search wall, search floor
      search floor, up, wait, wait, wait, wait, wait, wait, wait, down, go sauna, quit
      """
    turns = turns_of("--tide ordinary --case 1", lines)
    var refused = List<Turn>(), status = at_the_hole
    for turn in turns {
      if turn.status == status { refused.push(turn) }
      status = turn.status
    }

    expect transcript(refused) == """
      > search wall
      You're still on top of the ice. Type DOWN to take the rope.

      > wait
      You're still on top of the ice. Type DOWN to take the rope.

      > go sauna
      You're still on top of the ice. Type DOWN to take the rope.

      > left
      You stand at the hole in the ice. A rope leads down into the dark.

      > go sauna
      You're already there.

      > down
      There's no way down from here, as your lamp shows you just in time.

      > search wall
      The wall here has kept no marks, so you save your time.

      > search floor
      You've done the floor already. LOOK shows what you found.

      > down
      The sea got there first. There's no dry way.

      > go sauna
      The sea got there first. There's no dry way.
      """
  })
}

test "a line that isn't understood is asked about, and is free" with scenarios {
  with_game(() => {
    lines = """
      down, dance, search, search all, think, ask fenna, name e, name edgar cosmo, hint me, the
      go the please, picture at the, , give up
      """
    turns = turns_of("--tide ordinary --case 42", lines)
    expect turns[..13].all(turn => turn.status == "[The Armoury has 10 minutes left.]")
    expect turns[12] == Turn { ..turns[0], typed: "" }
    expect transcript(turns[1..12]) == """
      > dance
      That gets you nowhere, but at least it's free. HELP lists the commands.

      > search
      One spot at a time: SEARCH WALL, SEARCH FLOOR or SEARCH POOL.

      > search all
      One spot at a time: SEARCH WALL, SEARCH FLOOR or SEARCH POOL.

      > think
      Whom do you have in mind? Add a name, or its first letter: Agatha, Barnaby,
      Cosmo, Dorrit, Edgar, Gus or Ivo.

      > ask fenna
      Whom do you have in mind? Add a name, or its first letter: Agatha, Barnaby,
      Cosmo, Dorrit, Edgar, Gus or Ivo.

      > name e
      You get one try, so give one whole name: Agatha, Barnaby, Cosmo, Dorrit,
      Edgar, Gus or Ivo.

      > name edgar cosmo
      You get one try, so give one whole name: Agatha, Barnaby, Cosmo, Dorrit,
      Edgar, Gus or Ivo.

      > hint me
      That gets you nowhere, but at least it's free. HELP lists the commands.

      > the
      That gets you nowhere, but at least it's free. HELP lists the commands.

      > go the please
      Go where? Say UP, DOWN, LEFT or RIGHT, or GO and the name of a chamber.

      > picture at the
      You can't picture the Armoury yet.
      """
  })
}

test "short forms do what the long ones do" with scenarios {
  with_game(() => {
    short = """
      d, x f, Look at the POOL., west, wall, east, nursery, please go the!, l, n, c, exit
      """
    long = """
      down, search floor, search pool, left, search wall, right, go nursery, go theatre, look, notes
      cast, quit
      """
    turns = turns_of("--tide ordinary --case 1", short)
    for n, turn in turns_of("--tide ordinary --case 1", long) {
      expect turns[n].reply == turn.reply and turns[n].status == turn.status
    }

    expect transcript(turns[8..10]) == """
      > l
      THE THEATRE, level 2. Rows of anemones face a low ledge. They wave politely
      as you come on.

        wall   not searched
        floor  not searched
        pool   not searched
        left   to the Boudoir (37 min)

      > n
        LEVEL 4  WALL                   FLOOR             POOL
        Gullet   bobble hat + saucepan  not searched      spoiled
        Sauna    spoiled                one boot + clogs  sandwich + toffee
        Nursery  not searched           not searched      not searched
      """
  })
}

test "someone who is cut off on the top level is hauled out, and can still win" with scenarios {
  with_game(() => {
    lines = """
      down, go parlour, up, {"wait, ".repeat(37)}look, down, search wall, map, hint, accuse Cosmo!
      """
    turns = turns_of("--tide neap --case 3", lines).last_items(8)
    expect turns[0].status
      == "[The Parlour has 0 minutes left. Cut off! No time to search: NAME someone.]"
    expect turns[7].reply.starts_with("\"Cosmo,\" you say, and you are RIGHT.")
    expect turns[7].reply.ends_with("1 star out of 4. Your rank: Lucky Limpet.")
    expect transcript(turns[1..7]) == """
      > wait
      The sea walks into the Parlour without knocking. It reaches your knees, your
      notebook and your chin. Then a boathook finds your hood, and you leave the
      caves backward, at speed, by way of most of the ceilings.

      You have been hauled out. Your notes are damp but legible, and everyone
      still wants a name.

      > look
      You lie on the ice in a spreading puddle. Two people are sitting on the
      rope.

      > down
      Nobody will get off the rope. All that's left is to NAME someone.

      > search wall
      Nobody will get off the rope. All that's left is to NAME someone.

      > map
        Level 1   ~Chapel~ -------- ~Parlour~
                  flooded           flooded
                    |
        Level 2   ~Alley~ --------- ~Nursery~
                  flooded           flooded
                    |
        Level 3   ~Theatre~ ------- ~Sauna~
                  flooded           flooded
                                    wall spoiled

      > hint
      Barnaby carried the bucket out of level 3. Who carried it in is past
      settling now, so you'll have to gamble. So far, the picker could be Barnaby,
      Cosmo, Edgar, Gus or Ivo.
      """
  })
}

test "a hint names the picker once nobody else fits, and still forfeits a star" with scenarios {
  with_game(() => {
    lines = "{proof_of_neap_case_2}, hint, notes, name agatha"
    turns = turns_of("--tide neap --case 2", lines).last_items(3)
    expect turns[0].reply == "You have enough. Only one person fits.\n\n  Try: NAME AGATHA"
    expect turns[2].reply.contains("-  ...with proof and no hints (you asked for 1)")
    expect turns[2].reply.ends_with("3 stars out of 4. Your rank: Chief Winkler.")
  })
}

test "a negative number has a case of its own" with scenarios {
  with_game(() => {
    expect debrief_after("--tide spring --case -1", "map, give up") == """
        LEVEL  CARRIED IN BY  SWAPPED IN  YOUR CLUES  YOU JOTTED
        5      Cosmo          Ballroom    allowed 8   -
        4      Gus            Sauna       allowed 8   -
        3      Barnaby        Armoury     allowed 8   -
        2      Fenna          Laundry     allowed 8   -
        1      Cosmo          Parlour     allowed 8   -

      Level 5 needed at least two more searches.

        -  Named the picker
        -  ...with proof
        -  ...with proof and no hints (you asked for 0)
        -  ...with proof and within par (53 minutes: you took 0)

      0 stars out of 4. Your rank: Bait.
      """
  })
}

const readme: [u8] = embed "../README.md"

test "the short game in README.md runs as shown" with scenarios {
  with_game(() => {
    (_, some(rest)) = readme.utf8_lossy().cut_text("$ tmp/main ") else panic("it shows a game")
    (example, _) = rest.cut_text("```")
    (options, some(screen)) = example.cut('\n') else panic("the game follows its options")
    typed = screen.lines().filter_map(line => line.strip_prefix("> "))
    printed = screen.lines().filter(line => not line.starts_with("> "))
    played = run_command(options, input: typed.join("\n"))
    expect played.exit_code == 0 and played.stdout.lines() == printed
  })
}
