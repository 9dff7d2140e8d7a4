// What's said on top of the ice, before and after the descent.
import ./cast { Gatherer }
import ./evidence { Evidence }
import ./notebook

pub fn opening(evidence: Evidence) -> List<Text> {
  [
    "WHOSE BUCKET IS THIS",
    """
      At low tide, {evidence.party.size} expert gatherers went under the sea ice, and each filled a
      bucket with mussels. Then the lamp failed. They followed the ebb downhill to the way out, and
      whenever two of them collided, they sat down hard and got up with each other's buckets.
      """,
    """
      {evidence.bringer.title.upper_ascii()} came up holding the most magnificent bucket of mussels
      that anyone has ever seen. Everyone claims to have filled it (ASK them). You have a working
      lamp, so settling this is your job.
      """,
    notebook.cast_list(evidence.party),
    method(evidence),
    """
      The tide has turned, and will take the lowest chamber first. Type MAP to see the cave,
      HELP for the other commands, or DOWN to take the rope.
      """,
  ]
}

fn method(evidence: Evidence) -> Text {
  """
    Every chamber saw one collision, and the lowest came last. Both people left a mark on the wall,
    the floor and the pool. Nobody collided twice on one level, and anyone who missed everybody there
    kept their bucket. So begin at the bottom: find whom {evidence.bringer.title} hit, for that's who
    had the bucket before. Then follow that person on the level above, and so on to the top.
    """
}

pub fn help(evidence: Evidence) -> List<Text> {
  [
    method(evidence),
    "These take time:",
    [
      "  up, down, left, right   take a passage (1 minute)",
      "  go CHAMBER              walk there (1 minute for each passage)",
      "  search wall|floor|pool  find the two marks there (2 minutes)",
      "  look wall|floor|pool    the same as a search (2 minutes)",
      "  wait                    stand about (1 minute)",
    ].join("\n"),
    "These are free:",
    [
      "  look                    the chamber that you're in",
      "  map                     the cave, and how long each chamber has left",
      "  notes                   all the marks that you've found",
      "  cast                    everyone's quirks",
      "  ask PERSON              hear why the bucket is obviously theirs",
      "  think PERSON            see which chambers their marks fit",
      "  picture                 the collision in the chamber that you're in",
      "  picture CHAMBER         the collision in that one, from anywhere",
      "  trail                   your jots, and what your clues say of each",
      "  trail LEVEL PERSON      jot who carried the bucket into that level",
      "  trail LEVEL clear       rub that jot out",
      "  hint                    a good next step (free, but it forfeits a star)",
    ].join("\n"),
    "These end the game:",
    [
      "  name PERSON             say who filled the bucket (one try, from anywhere)",
      "  give up                 see what happened",
      "  quit                    leave it a mystery",
    ].join("\n"),
    """
      You can PICTURE a collision once you've searched every spot there that isn't spoiled, and your
      clues leave only one pair who could have fallen there.
      """,
    """
      Your jots are only opinions. The trail calls each one ruled out, proved or possible, going by
      all your clues, or says that it clashes with the nearest lower jot that isn't ruled out.
      """,
    """
      There are four stars. One is for naming the picker, and one for doing so with proof, when your
      clues leave nobody else. With proof, you get one more for never asking for a HINT, and one for
      not being hauled out and keeping within par. Par is the most minutes that the hints' own steps
      could take, counting the rope. THINK and TRAIL forfeit nothing.
      """,
  ]
}

pub fn verdict(named: Gatherer?, picker: Gatherer) -> Text {
  who = named else return "You shrug. A small child who was listening says it was {picker.title}."
  if who == picker {
    "\"{who.title},\" you say, and you are RIGHT."
  } else {
    """
      "{who.title}," you say, and you are WRONG. {who.title} is halfway through a speech when
      somebody finds a mitten under the mussels, with {picker.title}'s name sewn into it.
      """
  }
}

// Everyone boasts in the same words whether or not they filled the bucket.
pub table boast(who: Gatherer) -> Str {
  :agatha  => """
    Agatha has led forty winters' gathering, and can call the turn of the tide to the second. She
    lent a boot to somebody years ago, and is too proud to ask for it. "Naturally it's mine. Look
    how well organized they are."
    """
  :barnaby => """
    Barnaby can hear a mussel open at thirty paces. He hears a great deal else too, and it worries
    him. "It's mine. I'd know them anywhere. I can hear them missing me."
    """
  :cosmo   => """
    Cosmo can hold his breath for six minutes, and it's the only time he isn't explaining. "Mine.
    You can't reach mussels like those without flippers. Shall I tell you why?"
    """
  :dorrit  => """
    Dorrit can count a mussel bed at a glance. She wears one boot so that a pair lasts twice as
    long. "There are two hundred and twelve in there, and I picked every one."
    """
  :edgar   => """
    Edgar has the finest knife hand on the coast, and has been on the same bag of toffee since
    autumn. "Mmf mmn," he says, with real feeling, pointing at the bucket and then at himself.
    """
  :fenna   => """
    Fenna drew every chart of these caves, and has never been lost with her eyes open. "It's mine. I
    can show you on the map exactly where I was being brilliant."
    """
  :gus     => """
    Gus is so gentle that mussels let go for him. His other boot has a crab living in it, and he
    doesn't like to say anything. "I'm terribly sorry, but I do think it's mine. Sorry."
    """
  :hester  => """
    Hester can split a floe with one blow, just where she said she would. She wears the saucepan to
    save time at supper. "It's mine. Does anybody want to discuss it?"
    """
  :ivo     => """
    Ivo can work out where the fattest mussels will be from the moon and a bit of string, and is
    always right. "It's mine, to four decimal places."
    """
}

// The cast is skilled whenever they can see, so a pratfall up here needs something over the eyes.
table triumph(who: Gatherer) -> Str {
  :agatha  => "Agatha says that she never doubted it, and puts you on the rota for washing up."
  :barnaby => "Barnaby is so startled by the applause that he has to be fetched back from the headland."
  :cosmo   => "Cosmo gives a short talk on flippers. It's still going on at the next low tide."
  :dorrit  => "Dorrit counts the mussels, gets one too few, and goes to have a word with a seal."
  :edgar   => "Edgar makes a speech of thanks. Nobody gets a word of it, and there isn't a dry eye."
  :fenna   => "Fenna marks the exact spot on her chart. Then her hat slips over her eyes, and she walks into a sledge."
  :gus     => "Gus apologizes to each of the others in turn, and then to the mussels."
  :hester  => "Hester takes off her saucepan, for the first time in memory, and starts the supper in it."
  :ivo     => "Ivo writes QED in the snow, and bows. His saucepan drops over his eyes, and he has to be hauled out by the hood."
}

pub fn epilogue(picker: Gatherer, was_named: Bool) -> Text {
  reward = if was_named {
    "The mussels are shared out, and you get the biggest. CASE SOLVED."
  } else {
    "The mussels are shared out. You get the one that didn't open."
  }

  "{triumph(picker)} {reward}"
}
