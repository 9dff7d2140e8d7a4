// The chambers that a cave can be made of.
import ./cast { Spot }

// A spoiled spot keeps no marks. The chart says so from the start.
pub table Room | title: Str  | spoiled: Spot? {
  alley        | "Alley"     | none
  aquarium     | "Aquarium"  | none
  armoury      | "Armoury"   | none
  bakery       | "Bakery"    | :floor
  ballroom     | "Ballroom"  | none
  boudoir      | "Boudoir"   | none
  chapel       | "Chapel"    | none
  cloakroom    | "Cloakroom" | none
  gullet       | "Gullet"    | :pool
  laundry      | "Laundry"   | :floor
  library      | "Library"   | none
  nursery      | "Nursery"   | none
  organ        | "Organ"     | none
  pantry       | "Pantry"    | :pool
  parlour      | "Parlour"   | none
  sauna        | "Sauna"     | :wall
  scullery     | "Scullery"  | :wall
  theatre      | "Theatre"   | none
}

pub table description(room: Room) -> Str {
  :alley     => "A long, straight lane of ice, with ten stalagmites at the far end. Three are standing."
  :aquarium  => "The ice is as clear as glass. A cod is frozen into it at eye level, and has seen things."
  :armoury   => "Icicles hang in racks, sorted by length. You keep your head down and your elbows in."
  :bakery    => "Fine snow sifts from the roof like flour, and has covered every track on the floor."
  :ballroom  => "A vast oval, polished by ten thousand tides. Nobody has ever crossed it in a straight line."
  :boudoir   => "Every surface is a mirror. Forty people in your hood look round, all of them baffled."
  :chapel    => "Blue arches meet high overhead. It is very solemn, and somebody has plainly sworn in it."
  :cloakroom => "Every mitten that the village ever lost has washed up here. They are all left mittens."
  :gullet    => "A ribbed passage that swallows now and then. Whatever fell in the pool has gone down."
  :laundry   => "Kelp hangs in dripping rows. It swings in the draught, and has mopped the floor clean."
  :library   => "The ice lies in thin shelves, a winter to each. When you cough, a vent says shhh."
  :nursery   => "Hundreds of tiny crabs are asleep in the hollows. It has taken ages to get them off again."
  :organ     => "Hollow pillars rise in ranks, and the wind holds one low note, like a cow with a secret."
  :pantry    => "A round seal lies beside a perfectly empty pool. It will not meet your eye."
  :parlour   => "Plump hummocks stand about like armchairs. They are exactly as soft as the rest of the ice."
  :sauna     => "A spring keeps this place at a sweltering one degree. The wall has melted smooth."
  :scullery  => "Empty shells are stacked like dirty plates. The wall is all barnacles, and takes no dents."
  :theatre   => "Rows of anemones face a low ledge. They wave politely as you come on."
}
