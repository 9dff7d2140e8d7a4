import ./samples { small_cave }

fn dug(tide: Tide, seed: Int) -> Cave {
  var rng = random.new(seed)
  Cave.dig(tide, edit rng)
}

test "a cave fills its grid with different rooms, highest level first" (tide: Tide, seed: Int) {
  cave = dug(tide, seed)
  expect Set.of(cave.chambers.map(chamber => chamber.room)).size == tide.levels * tide.width
  expect cave.chambers.is_sorted_by(chamber => chamber.level)
  for level in 0..tide.levels {
    expect cave.row(level).map(n => Int(cave.chambers[n].column))
      == List.filled_by(tide.width, column => column)
  }
}

test "below the top level, there's a dry way uphill at the last minute" (tide: Tide, seed: Int) {
  cave = dug(tide, seed)
  for n in tide.width..cave.chambers.size {
    exits = Direction.all.filter_map(way => cave.neighbour(n, way))
    expect exits.any(exit => cave.is_dry(exit, cave.last_dry_minute(n) + move_minutes))
  }
}

test "every passage goes both ways" (tide: Tide, seed: Int) {
  cave = dug(tide, seed)
  for n in cave.numbers() {
    for (way, back) in [
      (Direction.up, Direction.down),
      (:down, :up),
      (:left, :right),
      (:right, :left),
    ] {
      if cave.neighbour(n, way) is some(next) { expect cave.neighbour(next, back) == n }
    }
  }
}

test "a walk goes around missing climbs, and never through water" {
  var cave = small_cave()
  expect cave.walking_time(3, 3, 0) == 0
  expect cave.walking_time(3, 0, 0) == 1
  expect cave.walking_time(2, 3, 10) == 1
  expect cave.walking_time(2, 3, 11) is none

  cave.chambers[3].has_climb = false
  expect cave.walking_time(3, 0, 0) == 3
  expect cave.walking_time(1, 3, 9) == 2
  expect cave.walking_time(1, 3, 10) is none

  // Now the only way up from the Pantry is through the Ballroom, which floods first.
  cave.chambers[3].has_climb = true
  cave.chambers[1].column = 2
  expect cave.walking_time(2, 0, 10) == 2
  expect cave.walking_time(2, 0, 11) is none
}
