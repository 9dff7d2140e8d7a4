// These tests run the real main on a simulated machine.
import server/scenarios { run_command }
import ./replay

fn with_game(session: fn()) { scenarios.run(main, autostart: false, session) }

test "a fresh case says how to play it again" with scenarios {
  with_game(() => {
    first = run_command("--tide neap", input: "down\nsearch wall\ngive up\n")
    last_line = first.stdout.lines().last() else panic("the game prints something")
    options = last_line.trim_prefix("To play this case again: ")
    expect run_command(options, input: "down\nsearch wall\ngive up\n") == first
  })
}

test "the options choose the same case as ever, and the tide is ordinary by default"
    with scenarios {
  with_game(() => {
    (options, journey) = each(
      ("--case 42 --tide neap", "Fenna > Barnaby > Agatha > Fenna"),
      ("--case 42", "Edgar > Agatha > Gus > Cosmo"),
      ("--case 42 --tide ordinary", "Edgar > Agatha > Gus > Cosmo"),
      ("--case 42 --tide spring", "Cosmo > Barnaby > Gus > Agatha > Ivo"),
    )
    played = run_command(options, input: "give up\n")
    expect played.stdout.lines().has("The bucket's journey: {journey}.")
  })
}

test "any number plays its own case" with scenarios {
  with_game(() => {
    number = each(0, -1, 99_999, Int.max_value(), Int.min_value())
    dealt = mystery.deal(:spring, number)
    played = run_command("--tide spring --case {number}", input: "give up\n")
    expect played.stdout.contains(prose.page(replay.tell(dealt.cave, dealt.evening)))
    expect played.stdout.ends_with("--tide spring --case {number}\n")
  })
}

test "the end of the input ends the game, with no spoiler" with scenarios {
  with_game(() => {
    ended = run_command("--case 1", input: "down")
    expect ended == run_command("--case 1", input: "down\r\nquit\nlook\n")
    expect ended.exit_code == 0 and ended.stdout.contains("the argument goes on")
  })
}

test "the first name is the only one that counts, and winning and losing both exit with 0"
    with scenarios {
  with_game(() => {
    won = run_command("--case 42", input: "name edgar\nname cosmo\n")
    expect won.exit_code == 0 and won.stdout.contains("you are RIGHT")
    expect won == run_command("--case 42", input: "name edgar\n")

    ending = each("name cosmo", "give up")
    lost = run_command("--case 42", input: "{ending}\nname edgar\n")
    expect lost.exit_code == 0 and not lost.stdout.contains("you are RIGHT")
    expect lost == run_command("--case 42", input: "{ending}\n")
  })
}

test "a bad option is refused" with scenarios {
  with_game(() => {
    refused = run_command(each("--tide tsunami", "--case many", "extra"))
    expect refused.exit_code == 2 and refused.stdout == ""
  })
}
