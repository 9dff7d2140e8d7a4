import ./cave { Tide }
import ./mystery
import ./samples { small_cave, small_evening }

test "the replay follows the bucket downhill" {
  paragraphs = tell(small_cave(), small_evening())
  expect paragraphs[1].starts_with("At the top of the caves, Agatha lays")
  expect paragraphs[2].starts_with("THE LIBRARY, level 1. Agatha strides in")
  expect paragraphs[3] == "  >> Edgar gets up with the splendid bucket, and Agatha without it."
  expect paragraphs[4].starts_with("THE CHAPEL")
  expect paragraphs[5].starts_with("THE PANTRY, level 2. Agatha, whose boot grips")
  expect paragraphs[6].starts_with("THE BALLROOM")
  expect paragraphs[7] == "  >> Cosmo gets up with the splendid bucket, and Edgar without it."
  expect paragraphs[8].starts_with("And so Cosmo climbs out")
  expect paragraphs[9..] == ["The bucket's journey: Agatha > Edgar > Cosmo."]
}

test "every collision is told in order, with the right people, heads and snacks" {
  dealt = mystery.deal(each(Tide.all), each(1..=15))
  scenes = tell(dealt.cave, dealt.evening).filter(paragraph => paragraph.starts_with("THE "))
  expect scenes.size == dealt.cave.chambers.size
  for n, told in scenes {
    fallen: List<Gatherer> = [dealt.evening.collisions[n].first, dealt.evening.collisions[n].second]
    expect told.starts_with("THE {dealt.cave.chambers[n].room.title.upper_ascii()},")
    expect Gatherer.all.filter(who => told.contains(who.title)) == fallen
    for who in fallen {
      expect told.lower_ascii().contains(who.head.label.trim_suffix(" hat"))
      expect told.contains(who.snack.label)
    }
  }
}

test "each entrance shows the footwear that marked the floor" {
  who = each(Gatherer.all)
  footwear = who.feet.label.trim_prefix("one ").trim_suffix("s")
  for line in pratfalls.entrances(who) { expect line.contains(footwear) }
}
