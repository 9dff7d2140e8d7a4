// What really happened in the dark: who hit whom, and where that took the buckets.
import ./cast { Gatherer, Marks, Spot }
import ./cave { Cave }

pub data Collision { first: Gatherer, second: Gatherer } where Int(first) < Int(second)

pub fn Collision.new(one: Gatherer, other: Gatherer) -> Collision {
  require one != other

  if Int(one) < Int(other) {
    Collision { first: one, second: other }
  } else {
    Collision { first: other, second: one }
  }
}

pub fn Collision.involves(self, who: Gatherer) -> Bool { @first == who or @second == who }

// Returns who gets up with the bucket that `holder` was carrying.
pub fn Collision.passes_on(self, holder: Gatherer) -> Gatherer {
  // The two who fell swap buckets, and everyone else keeps theirs.
  claim if @involves(holder) { @involves(result) and result != holder } else { result == holder }

  if holder == @first { @second } else if holder == @second { @first } else { holder }
}

pub fn Collision.marks(self, spot: Spot) -> Marks {
  // A spot shows the marks of the two who fell there, and nobody else's.
  claim result.has(@first.quirk(spot)) and result.has(@second.quirk(spot))
  claim result.first == @first.quirk(spot) or result.first == @second.quirk(spot)
  claim result.second == @first.quirk(spot) or result.second == @second.quirk(spot)

  Marks(@first.quirk(spot), @second.quirk(spot))
}

// Returns who ends up with the bucket that `holder` carried into these collisions.
pub fn carry(collisions: [Collision], holder: Gatherer) -> Gatherer {
  next = collisions.first() else return holder
  carry(collisions[1..], next.passes_on(holder))
}

// Two buckets never end up in the same hands, so each has just one owner to be traced back to.
pub proof fn buckets_stay_apart(collisions: [Collision], one: Gatherer, other: Gatherer) {
  require one != other
  claim carry(collisions, one) != carry(collisions, other)

  if collisions.first() is some(next) {
    buckets_stay_apart(collisions[1..], next.passes_on(one), next.passes_on(other))
  }
}

// There's one collision for each chamber, in the order that they happened: highest first.
pub data Evening { picker: Gatherer, collisions: List<Collision> }

// Returns who came up with the splendid bucket.
pub fn Evening.bringer(self) -> Gatherer { carry(@collisions, @picker) }

// Returns who had the splendid bucket just before the collision in this chamber.
pub fn Evening.holder_before(self, chamber: Int) -> Gatherer {
  carry(@collisions[..chamber], @picker)
}

// Returns who carried the splendid bucket into a level. The player works this out for each level,
// from the lowest up, and the answer for the top one is the picker.
pub fn Evening.carrier_into(self, level: Int, cave: Cave) -> Gatherer {
  @holder_before(cave.count_above(level))
}

pub spec fn Evening.carrier_out_of(self, level: Int, cave: Cave) -> Gatherer {
  @carrier_into(level + 1, cave)
}

// Each collision passes the bucket on from whoever had it after all those before.
pub proof fn carry_one_more(collisions: [Collision], holder: Gatherer, done: Int) {
  require 0 <= done < collisions.size
  claim carry(collisions[..done + 1], holder)
    == collisions[done].passes_on(carry(collisions[..done], holder))

  if done > 0 {
    carry_one_more(collisions[1..], collisions[0].passes_on(holder), done - 1)
  }
}
