test "a bucket follows the collisions of whoever holds it" {
  evening = Evening {
    picker: :agatha,
    collisions: [Collision(:cosmo, :agatha), Collision(:agatha, :edgar), Collision(:cosmo, :gus)],
  }

  expect evening.holder_before(0) == :agatha
  expect evening.holder_before(1) == :cosmo
  expect evening.holder_before(2) == :cosmo
  expect evening.bringer() == :gus
}

test "carrying one bucket agrees with swapping them all" (collisions: List<Collision>) {
  var buckets = Gatherer.all.list()
  for collision in collisions { buckets.swap(Int(collision.first), Int(collision.second)) }
  for who in Gatherer.all { expect carry(collisions, buckets[Int(who)]) == who }
}

test "searching all three spots tells any two collisions apart" {
  var wreckage = Set<List<Marks>>()
  for one in Gatherer.all {
    for other in Gatherer.all {
      if one != other {
        wreckage.add(Spot.all.map(spot => Collision(one, other).marks(spot)))
      }
    }
  }

  expect wreckage.size == 9 * 8 / 2
}
