test "the cast list gives each gatherer's quirks" {
  expect cast_list([:agatha, :edgar]).lines() == [
    "  WHO     HEAD (wall)  FEET (floor)  SNACK (pool)",
    "  Agatha  braid        one boot      sandwich",
    "  Edgar   bobble hat   clogs         toffee",
  ]
}
