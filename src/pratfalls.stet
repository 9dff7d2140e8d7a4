// The jokes that the replay is put together from. A picture of a collision uses the same landing.
import ./cast { Gatherer, Marks }
import ./rooms { Room }

// Each gatherer's evening gets worse in its own way. There's a line for each time that they fall.
pub table entrances(who: Gatherer) -> [Str; 5] {
  :agatha  => [
    "Agatha strides in on her one boot, calling to everyone to stay calm.",
    "Agatha, whose boot grips and whose sock doesn't, arrives in a wide curve.",
    "Agatha hops in on her boot, announcing that she has now got the hang of it.",
    "Agatha has moved her boot to the other foot, and curves the other way.",
    "Agatha comes in boot first, still giving directions.",
  ]
  :barnaby => [
    "Barnaby tiptoes in, which in clogs sounds like a falling wardrobe.",
    "Barnaby hears clogs following him, and breaks into a run.",
    "Barnaby runs faster. So do the clogs.",
    "Barnaby spins round to catch the clogs at it, and slides on backward.",
    "Barnaby clatters in, offering the clogs money to leave him alone.",
  ]
  :cosmo   => [
    "Cosmo flaps in, explaining that flippers are the only sensible footwear.",
    "Cosmo stands on his left flipper with his right, and sets off anyway.",
    "Cosmo has remembered that one walks backward in flippers.",
    "Cosmo, to save time, comes in on his stomach with his flippers up.",
    "Cosmo slaps in, saying that the flippers are not the problem.",
  ]
  :dorrit  => [
    "Dorrit pulls her hat over her eyes, so as not to see the dark, and hops on her boot.",
    "Dorrit hops in on her boot, counting: four hundred and six, four hundred and seven.",
    "Dorrit has lost count of her hops, and starts her boot again from one.",
    "Dorrit puts her boot into one very big hop, to get it over with.",
    "Dorrit is too tired to hop, but the slope takes her boot along regardless.",
  ]
  :edgar   => [
    "Edgar calls a warning, but his teeth are stuck together, and his clogs won't stop.",
    "Edgar's clogs set off for two different exits. Edgar goes with both.",
    "Edgar skates in on one clog, saying something urgent through his toffee.",
    "Edgar's clogs arrive, and a moment later, so does Edgar.",
    "Edgar gets his teeth apart at last, digs in his clogs, and shouts \"LOOK\".",
  ]
  :fenna   => [
    "Fenna flippers in, steering by echo, like a bat. She is not like a bat.",
    "Fenna squeaks, listens, and flippers confidently toward the nearest solid object.",
    "Fenna gives up on echoes and steers by smell. Her flippers follow her own sandwich.",
    "Fenna flippers in, steering by the stars, from memory.",
    "Fenna has stopped steering, and her flippers are making much better time.",
  ]
  :gus     => [
    "Gus puts his best foot forward. It's the one without the boot.",
    "Gus stamps in, boot and sock, apologizing to each thing that he touches.",
    "Gus steps politely aside, pivots on his boot, and is back where he was.",
    "Gus skids in on his boot, apologizing in advance.",
    "Gus stands perfectly still on his one boot, out of everyone's way.",
  ]
  :hester  => [
    "Hester holds that the ice can smell fear, and takes it at a gallop, in clogs.",
    "Hester lowers her saucepan, scrapes one clog, and charges.",
    "Hester is beginning to enjoy this. Her clogs strike sparks.",
    "Hester takes a run-up. You can hear the clogs three chambers away.",
    "Hester thunders in on smoking clogs, shouting \"Who's next?\"",
  ]
  :ivo     => [
    "Ivo has calculated the safest path, and flippers exactly down the middle of it.",
    "Ivo has found the slip in his sums, and moves two flipper lengths to the left.",
    "Ivo flippers in, proving that a third collision is wildly improbable.",
    "Ivo flippers about at random, since that's the one thing he hasn't tried.",
    "Ivo predicts a collision, parks his flippers, and is glad to be right at last.",
  ]
}

// The ways for a pair of heads to meet, or a pair of snacks to land. Mixed pairs come up most.
pub fn mishaps(marks: Marks) -> List<Str> {
  match (marks.first, marks.second) {
    (:braid, :braid) => [
      "THWIP. Their braids tie themselves in a bow, and reel them in for a second go.",
      "THWAP. Braid catches braid, and they go twice round like a thrown bolas.",
    ]
    (:braid, :bobble_hat) => [
      "FWUMP. The braid cracks like a whip, and takes the bobble hat off and puts it back.",
      "WHOP. One gets a mouthful of braid, and the other a mouthful of bobble.",
      "ZZZT. Braid rubs on bobble hat, and a spark lights up two astonished faces.",
      "TWANG. The braid snags the bobble, stretches a yard, and makes up its mind.",
    ]
    (:braid, :saucepan) => [
      "DING-A-LING. The braid catches the saucepan's handle, and rings it like a shop door.",
      "WHIRR. The braid winds round the saucepan, and starts it like a top.",
      "TOCK. The braid lassoes the saucepan, and each of them shouts \"Got one!\"",
      "BWONG. The saucepan comes off, rides the braid to the end, and is returned.",
    ]
    (:bobble_hat, :bobble_hat) => [
      "Pomf. Bobble meets bobble, very softly. Then the rest of them arrives.",
      "Boing. The two bobbles squash flat, think it over, and spring back.",
    ]
    (:bobble_hat, :saucepan) => [
      "BOMMM. The bobble strikes the saucepan, and somebody far off comes in for dinner.",
      "DOINK. For a moment, the bobble hat and the saucepan are on the same head.",
      "PLONK. The bobble jams in the saucepan, and comes out like a cork.",
      "GONNG. The saucepan rings, and the bobble nods along for some time.",
    ]
    (:saucepan, :saucepan) => [
      "CLANG. Saucepan meets saucepan in a perfect fifth. Out at sea, a whale answers.",
      "KRANG. The saucepans lock handles, like stags.",
    ]
    (:sandwich, :sandwich) => [
      "Two sandwiches meet in the air, and land in the pool as one club sandwich.",
      "Both sandwiches hit the pool butter side down.",
    ]
    (:sandwich, :pickle) => [
      "A pickle passes through a sandwich, briefly improving it, and both hit the pool.",
      "A sandwich sets sail across the pool, and is torpedoed by a pickle.",
      "A sandwich goes in the pool, and a pickle goes in to save it.",
      "A pickle and a sandwich make for the pool, where they can be together.",
    ]
    (:sandwich, :toffee) => [
      "A sandwich lands in the pool, and a toffee lands on it and sinks it.",
      "A toffee and a sandwich enter the pool, with very different amounts of splash.",
      "A toffee sticks to a sandwich, and they roll into the pool like a wheel.",
      "A sandwich opens in the air and floats down to the pool. The toffee has no such luck.",
    ]
    (:pickle, :pickle) => [
      "Two pickles dive into the pool in perfect unison.",
      "Two pickles skip across the pool: four bounces, and five.",
    ]
    (:pickle, :toffee) => [
      "A pickle squirts into the pool, with a toffee in pursuit.",
      "Plip, says a toffee, in the pool. Plop, says a pickle.",
      "A pickle bats a toffee into the pool, and runs after it.",
      "A toffee drops in the pool. After a long, long wait, so does a pickle.",
    ]
    (:toffee, :toffee) => [
      "Two toffees ricochet for some time, and finish in the pool.",
      "Two toffees shoot out like corks, and the pool gets both.",
    ]
    else => panic("only the marks of one wall or one pool are passed in")
  }
}

pub table landing(room: Room) -> Str {
  :alley     => "They sit down hard, slide the length of the lane, and knock down seven."
  :aquarium  => "They sit down hard, in front of the cod."
  :armoury   => "They sit down hard, and forty icicles drop in a neat outline around them."
  :bakery    => "They sit down hard, and are lightly dusted."
  :ballroom  => "They waltz three full turns, dip, and sit down hard."
  :boudoir   => "They sit down hard, and so, unseen, do eighty reflections."
  :chapel    => "They sit down hard. The echo keeps the word going for a full minute."
  :cloakroom => "They sit down hard, and it rains mittens."
  :gullet    => "They sit down hard. The passage tastes them, thinks better of it, and swallows the snacks."
  :laundry   => "They go through the kelp on a fast spin, and sit down hard."
  :library   => "They sit down hard, and bring down the winters of six decades. Shhh, says the vent."
  :nursery   => "They sit down hard. There's a hush, and then four hundred tiny crabs wake up."
  :organ     => "They sit down hard on two hollow pillars, and play the first chord of a wedding."
  :pantry    => "They sit down hard on something that barks. It accepts the snacks as damages."
  :parlour   => "Each falls gratefully toward an armchair, and sits down very hard."
  :sauna     => "They sit down hard in the warm spring, and stay a little longer than they need to."
  :scullery  => "They sit down hard in the shells, with the sound of a waiter's last day."
  :theatre   => "They sit down hard, centre stage. The anemones go wild."
}
