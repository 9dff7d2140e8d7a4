// The chambers that a cave can be made of.
import ./cast { Spot }

// A spoiled spot keeps no marks. The chart says so from the start.
pub table Room | title: Str  | spoiled: Spot? {
  alley        | "Alley"     | none
  aquarium     | "Aquarium"  | none
  armoury      | "Armoury"   | none
  bakery       | "Bakery"    | :floor
  ballroom     | "Ballroom"  | none
  boudoir      | "Boudoir"   | none
  chapel       | "Chapel"    | none
  cloakroom    | "Cloakroom" | none
  gullet       | "Gullet"    | :pool
  laundry      | "Laundry"   | :floor
  library      | "Library"   | none
  nursery      | "Nursery"   | none
  organ        | "Organ"     | none
  pantry       | "Pantry"    | :pool
  parlour      | "Parlour"   | none
  sauna        | "Sauna"     | :wall
  scullery     | "Scullery"  | :wall
  theatre      | "Theatre"   | none
}
