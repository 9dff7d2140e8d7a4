// Tells the whole evening, from the first collision to the last.
import ./cast { Gatherer }
import ./cave { Cave }
import ./evening { Collision, Evening }
import ./pratfalls
import ./prose { in_turn }

pub fn tell(cave: Cave, evening: Evening) -> List<Text> {
  var paragraphs: List<Text> = [
    "WHAT HAPPENED IN THE DARK",
    """
      At the top of the caves, {evening.picker.title} lays one last perfect mussel on a perfect
      bucket, and draws breath to say "Look at this." The lamp goes out.
      """,
  ]
  var route: List<Text> = [evening.picker.title]
  for n, collision in evening.collisions {
    paragraphs.push(pratfall(cave, evening, n))
    holder = evening.holder_before(n)
    if collision.involves(holder) {
      receiver = collision.passes_on(holder)
      paragraphs.push(
        "  >> {receiver.title} gets up with the splendid bucket, and {holder.title} without it."
      )
      route.push(receiver.title)
    }
  }

  paragraphs + [
    """
      And so {evening.bringer().title} climbs out into the moonlight, looks down, and says, "Oh, I
      AM good."
      """,
    "The bucket's journey: {route.join(" > ")}.",
  ]
}

fn pratfall(cave: Cave, evening: Evening, n: Int) -> Text {
  chamber = cave.chambers[n]
  collision = evening.collisions[n]
  earlier = evening.collisions[..n]
  heads = collision.marks(:wall)
  snacks = collision.marks(:pool)
  sentences: List<Text> = [
    "THE {chamber.room.title.upper_ascii()}, level {chamber.level + 1}.",
    entrance(collision.first, earlier),
    entrance(collision.second, earlier),
    in_turn(pratfalls.mishaps(heads), earlier.count(other => other.marks(:wall) == heads)),
    in_turn(pratfalls.mishaps(snacks), earlier.count(other => other.marks(:pool) == snacks)),
    pratfalls.landing(chamber.room),
  ]
  sentences.join(" ")
}

fn entrance(who: Gatherer, earlier: [Collision]) -> Text {
  in_turn(pratfalls.entrances(who), earlier.count(collision => collision.involves(who)))
}
