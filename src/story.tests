import ./cave { Tide }
import ./game { Game }
import ./mystery
import ./samples { cells, no_clues }

test "the briefing says who came up with the bucket, and who went down" {
  dealt = mystery.deal(each(Tide.all), each(1..=5))
  bringer = dealt.evening.bringer().title
  told = opening(Game(dealt).descent.evidence)
  expect told[2].starts_with("{bringer.upper_ascii()} came up holding")
  expect told.has(notebook.cast_list(dealt.party))
  expect told.any(paragraph => paragraph.contains("find whom {bringer} hit"))
}

test "everyone has a boast of their own" {
  who = each(Gatherer.all)
  expect boast(who).starts_with(who.title)
}

// This only knows a few ways to word a pratfall, so a new joke still needs a reader.
test "up on the ice, nobody takes a tumble unless something covers their eyes" {
  tumbles = ["walks off into", "walks into", "hauled out", "falls", "trips", "skids", "down hard"]
  tumblers = Gatherer.all.filter(who => {
    lines: List<Text> = [boast(who), epilogue(who, true), epilogue(who, false)]
    lines.any(line => {
      tumbles.any(tumble => line.contains(tumble))
        and not ["over her eyes", "over his eyes"].any(cover => line.contains(cover))
    })
  })

  expect tumblers == []
}

test "giving up names the picker, whoever it is" {
  picker = each(Gatherer.all)
  expect Gatherer.all.filter(who => verdict(none, picker).contains(who.title)) == [picker]
}

test "the help explains the trail and the stars, and warns that a hint forfeits one" {
  told = help(no_clues()).join(" ").replace("\n", " ")
  expect told.contains("trail LEVEL PERSON") and told.contains("trail LEVEL clear")
  expect told.contains("There are four stars") and told.contains("it forfeits a star")
}

test "the help lists picture among the free commands" {
  [_, _, _, _, free, ..] = help(no_clues()) else panic("the help has both lists")
  expect cells(free).map(row => row[0]).filter(entry => entry.starts_with("picture"))
    == ["picture", "picture CHAMBER"]
}
