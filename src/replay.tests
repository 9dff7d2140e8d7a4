import ./cast { Marks, Quirk }
import ./cave { Tide }
import ./mystery
import ./samples { small_cave, small_evening }

test "the replay follows the bucket downhill" {
  paragraphs = tell(small_cave(), small_evening())
  expect paragraphs[1].starts_with("At the top of the caves, Agatha lays")
  expect paragraphs[2].starts_with("THE LIBRARY, level 1. Agatha strides in")
  expect paragraphs[3] == "  >> Edgar gets up with the splendid bucket, and Agatha without it."
  expect paragraphs[4].starts_with("THE CHAPEL")
  expect paragraphs[5].starts_with("THE PANTRY, level 2. Agatha, whose boot grips")
  expect paragraphs[6].starts_with("THE BALLROOM")
  expect paragraphs[7] == "  >> Cosmo gets up with the splendid bucket, and Edgar without it."
  expect paragraphs[8].starts_with("And so Cosmo climbs out")
  expect paragraphs[9..] == ["The bucket's journey: Agatha > Edgar > Cosmo."]
}

test "every collision is told in order, with the right people, heads and snacks" {
  dealt = mystery.deal(each(Tide.all), each(1..=15))
  scenes = tell(dealt.cave, dealt.evening).filter(paragraph => paragraph.starts_with("THE "))
  expect scenes.size == dealt.cave.chambers.size
  for n, told in scenes {
    fallen: List<Gatherer> = [dealt.evening.collisions[n].first, dealt.evening.collisions[n].second]
    chamber = dealt.cave.chambers[n]
    expect told.starts_with("THE {chamber.room.title.upper_ascii()}, level {chamber.level + 1}.")
    expect Gatherer.all.filter(who => told.contains(who.title)) == fallen
    for who in fallen {
      expect told.lower_ascii().contains(who.head.label.trim_suffix(" hat"))
      expect told.contains(who.snack.label)
    }
  }
}

fn named_in(paragraph: Str) -> List<Gatherer> {
  Gatherer.all.filter(who => paragraph.contains(who.title))
}

// This follows the bucket as a reader would, from the names in each scene.
test "every handover is told after its collision, from the picker to whoever came up" (
  tide: Tide,
  number: Int,
) {
  set_time_limit(120s)
  dealt = mystery.deal(tide, number)
  var unread = tell(dealt.cave, dealt.evening)[1..].reversed()
  var holder = dealt.evening.picker, journey = "{holder.title}"
  expect named_in(unread.pop() else "") == [holder]
  for _ in dealt.cave.chambers {
    fallen = named_in(unread.pop() else "")
    expect fallen.size == 2
    if not fallen.has(holder) { continue }

    receiver = if fallen[0] == holder { fallen[1] } else { fallen[0] }
    expect unread.pop()
      == "  >> {receiver.title} gets up with the splendid bucket, and {holder.title} without it."
    journey += " > {receiver.title}"
    holder = receiver
  }

  expect holder == dealt.briefing().bringer
  expect named_in(unread.pop() else "") == [holder]
  expect unread == ["The bucket's journey: {journey}."]
}

test "a mishap names the two heads or snacks that left the marks, and no others" {
  one = each(Quirk.all.filter(quirk => quirk.spot != :floor))
  other = each(Quirk.all.filter(quirk => quirk.spot == one.spot))
  for line in pratfalls.mishaps(Marks(one, other)) {
    named = Quirk.all.filter(quirk => line.lower_ascii().contains(quirk.label.trim_suffix(" hat")))
    expect Set.of(named) == Set.of([one, other])
  }
}

test "each entrance shows the footwear that marked the floor" {
  who = each(Gatherer.all)
  footwear = who.feet.label.trim_prefix("one ").trim_suffix("s")
  for line in pratfalls.entrances(who) { expect line.contains(footwear) }
}
