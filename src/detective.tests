import ./samples { after, next_action, no_clues }

test "the detective solves the small case, one level at a time" {
  var actions = List<Action>()
  while next_action(after(actions)) is some(action) { actions.push(action) }

  // Cosmo alone wears flippers, so the floor is the first place to look.
  expect actions
    == [:climb_down, :search(:floor), :search(:pool), :walk(0), :search(:wall), :search(:pool)]
  expect progress(after(actions[..2]).evidence) == :tracing(1, :cosmo)
  expect progress(after(actions[..3]).evidence) == :tracing(0, :edgar)
  expect progress(after(actions).evidence) == :solved(:agatha)
}

test "the detective leaves a chamber that lacks the holder's mark" {
  descent = after([:climb_down, :search(:pool), :walk(1), :search(:wall)])
  expect next_action(descent) == :walk(0)
}

test "the detective doesn't start a search that the water would end" {
  expect next_action(after([Action.climb_down] + List.filled(8, Action.wait))) is some(:search(_))
  expect next_action(after([Action.climb_down] + List.filled(9, Action.wait))) == :walk(2)
}

test "the detective leads on once a level has flooded, and says to gamble when time is up" {
  // The Ballroom's floor shows that Cosmo had the bucket from Barnaby, Edgar or Hester.
  in_library = [Action.climb_down, :search(:floor), :walk(0)]
  expect hint(after(in_library + List.filled(14, Action.wait)))
    == :lead_on(lower_level_lost(), Advice { level: 0, who: :barnaby, steps: [:search(:pool)] })
  expect hint(after(in_library + List.filled(24, Action.wait))) == :gamble(lower_level_lost())
}

test "the detective says to gamble once a level has flooded with nobody ruled out" {
  expect hint(after([Action.climb_down, :walk(0)] + List.filled(each(16, 26), Action.wait)))
    == :gamble(lower_level_lost())
}

fn lower_level_lost() -> LostLevel {
  LostLevel { level: 1, holder: :cosmo, suspects: no_clues().party }
}
