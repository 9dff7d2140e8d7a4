// The gatherers, and the quirks by which they can be told apart in the dark.

// A part of a chamber that can be searched. Each collision marks all three.
pub type Spot = wall | floor | pool

pub table Quirk | spot: Spot | label: Str {
  braid         | :wall      | "braid"
  bobble_hat    | :wall      | "bobble hat"
  saucepan      | :wall      | "saucepan"
  one_boot      | :floor     | "one boot"
  clogs         | :floor     | "clogs"
  flippers      | :floor     | "flippers"
  sandwich      | :pool      | "sandwich"
  pickle        | :pool      | "pickle"
  toffee        | :pool      | "toffee"
}

// The quirks form a Latin square, so one quirk never identifies anyone among all nine, and any two
// do. The initials differ, so that one letter is enough to type.
pub table Gatherer | title: Str | head: Quirk | feet: Quirk | snack: Quirk {
  agatha           | "Agatha"   | :braid      | :one_boot   | :sandwich
  barnaby          | "Barnaby"  | :braid      | :clogs      | :pickle
  cosmo            | "Cosmo"    | :braid      | :flippers   | :toffee
  dorrit           | "Dorrit"   | :bobble_hat | :one_boot   | :pickle
  edgar            | "Edgar"    | :bobble_hat | :clogs      | :toffee
  fenna            | "Fenna"    | :bobble_hat | :flippers   | :sandwich
  gus              | "Gus"      | :saucepan   | :one_boot   | :toffee
  hester           | "Hester"   | :saucepan   | :clogs      | :sandwich
  ivo              | "Ivo"      | :saucepan   | :flippers   | :pickle
}

// Returns the quirk that leaves this gatherer's mark on the spot.
pub fn Gatherer.quirk(self, spot: Spot) -> Quirk {
  claim result.spot == spot

  match spot {
    :wall => @head
    :floor => @feet
    :pool => @snack
  }
}

// The two marks on one spot. They're kept in a fixed order, which says nothing about who left
// which.
pub data Marks { first: Quirk, second: Quirk } where Int(first) <= Int(second)

pub fn Marks.new(one: Quirk, other: Quirk) -> Marks {
  if Int(one) <= Int(other) {
    Marks { first: one, second: other }
  } else {
    Marks { first: other, second: one }
  }
}

pub fn Marks.has(self, quirk: Quirk) -> Bool { @first == quirk or @second == quirk }

test "two gatherers share at most one quirk" {
  one = each(Gatherer.all)
  other = each(Gatherer.all)
  expect one == other or Spot.all.count(spot => one.quirk(spot) == other.quirk(spot)) <= 1
}

test "every quirk belongs to three gatherers" {
  quirk = each(Quirk.all)
  expect Gatherer.all.count(who => who.quirk(quirk.spot) == quirk) == 3
}

expect Set.of(Gatherer.all.map(who => who.name[0])).size == Gatherer.all.size
expect Marks(:saucepan, :braid) == Marks(:braid, :saucepan)
