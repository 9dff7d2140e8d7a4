import ./samples { after }

test "thinking about someone says where they were, might have been and weren't" {
  descent = after([:climb_down, :search(:pool), :walk(2), :search(:wall), :walk(0), :search(:wall)])
  expect think_about(:edgar, descent.evidence)[1].lines() == [
    "  Level 2  Ballroom   YES, with Cosmo",
    "  Level 2  Pantry     no: the wall shows no bobble hat",
    "  Level 1  Library    YES, with Agatha, Barnaby or Cosmo",
  ]
  expect think_about(:agatha, descent.evidence)[1].lines() == [
    "  Level 2  Ballroom   no: the pool shows no sandwich",
    "  Level 2  Pantry     maybe, with Barnaby or Cosmo",
    "  Level 1  Library    maybe, with Edgar",
  ]
}

test "someone whose marks are all there is ruled out if nobody could be the other" {
  // Barnaby has a braid and clogs, but nobody in the party has a bobble hat and one boot.
  descent = after([:climb_down, :walk(0), :search(:wall), :search(:floor)])
  expect alibi(:barnaby, descent.evidence, 0) == "no: nobody could have left the other marks"
}

test "a hint follows the trail as far as it's certain" {
  expect hint(after([]))
    == ["Cosmo carried the bucket out of level 2. Who carried it in?", "  Try: DOWN"]
  expect hint(after([:climb_down, :search(:pool)]))
    == ["Edgar carried the bucket out of level 1. Who carried it in?", "  Try: GO LIBRARY"]
}

test "a hint admits it when the clues are gone" {
  actions: List<Action> = [:climb_down, :search(:pool), :walk(0), :search(:wall)]
  expect hint(after(actions + List.filled(30, Action.wait)))[0]
    .ends_with("Agatha, Barnaby or Cosmo.")
}
