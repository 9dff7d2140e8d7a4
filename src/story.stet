// What's said on top of the ice, before and after the descent.
import ./cast { Gatherer }
import ./evidence { Evidence }
import ./notebook

pub fn opening(evidence: Evidence) -> List<Text> {
  [
    "WHOSE BUCKET IS THIS",
    """
      At low tide, {evidence.party.size} expert gatherers went under the sea ice, and each filled a
      bucket with mussels. Then the lamp failed. They followed the ebb downhill to the way out, and
      whenever two of them collided, they sat down hard and got up with each other's buckets.
      """,
    """
      {evidence.bringer.title.upper_ascii()} came up holding the most magnificent bucket of mussels
      that anyone has ever seen. Everyone claims to have filled it. You have a working lamp, so
      settling this is your job.
      """,
    notebook.cast_list(evidence.party),
    method(evidence),
    """
      The tide has turned, and will take the lowest chamber first. Type MAP to see the cave,
      HELP for the other commands, or DOWN to take the rope.
      """,
  ]
}

fn method(evidence: Evidence) -> Text {
  """
    Every chamber saw one collision, and the lowest came last. Both people left a mark on the wall,
    the floor and the pool. Nobody collided twice on one level, and somebody may have missed
    everyone. So begin at the bottom: find whom {evidence.bringer.title} hit, for that's who had the
    bucket before. Then follow that person on the level above, and so on to the top.
    """
}

pub fn help(evidence: Evidence) -> List<Text> {
  [
    method(evidence),
    "These take time:",
    [
      "  up, down, left, right   take a passage (1 minute)",
      "  go CHAMBER              walk there (1 minute for each passage)",
      "  search wall|floor|pool  find the two marks there (2 minutes)",
      "  wait                    stand about (1 minute)",
    ].join("\n"),
    "These are free:",
    [
      "  look                    the chamber that you're in",
      "  map                     the cave, and how long each chamber has left",
      "  notes                   all the marks that you've found",
      "  cast                    everyone's quirks",
      "  think PERSON            see which chambers their marks fit",
      "  hint                    the trail so far, and a good next step",
    ].join("\n"),
    "These end the game:",
    [
      "  name PERSON             say who filled the bucket (one try, from anywhere)",
      "  give up                 see what happened",
      "  quit                    leave it a mystery",
    ].join("\n"),
  ]
}

pub fn verdict(named: Gatherer?, picker: Gatherer) -> Text {
  who = named else return "You shrug. A small child who was listening says it was {picker.title}."
  if who == picker {
    "\"{who.title},\" you say, and you are RIGHT."
  } else {
    """
      "{who.title}," you say, and you are WRONG. {who.title} is halfway through a speech when
      somebody finds a mitten under the mussels, with {picker.title}'s name sewn into it.
      """
  }
}
