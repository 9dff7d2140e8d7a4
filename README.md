# Whose Bucket Is This

A slapstick mystery beneath the sea ice, played a line at a time in a terminal.

One magnificent bucket of mussels has come up from the caves, and everyone claims to have filled it.
But the lamp failed, and whenever two gatherers collided they got up with each other's buckets.
Climb down, read the wreckage, and trace the bucket back uphill before the tide takes the clues.

    stet build
    tmp/main                          # a fresh case
    tmp/main --tide neap              # gentler; spring is harder
    tmp/main --case 42                # the same case every time

| Tide | Gatherers | Chambers | A chamber floods every |
|-|-|-|-|
| `neap` | 5 | 3 levels of 2 | 6 minutes |
| `ordinary` (the default) | 7 | 4 levels of 3 | 5 minutes |
| `spring` | 8 | 5 levels of 3 | 4 minutes |

On every tide, the lowest chamber stays dry for the first 11 minutes.

## How to play
Every chamber saw one collision, and nobody collided twice on a level. Both people left a mark on
the wall (their heads), the floor (their feet) and the pool (their snacks). You know who came up
with the bucket. Find whom they hit on the lowest level, then follow that person on the level above,
and so on to the top. One missing mark rules a chamber out, so look for the rarest quirk first.

| Type | To | Minutes |
|-|-|-|
| `up`, `down`, `left`, `right`, `go CHAMBER` | move | 1 for each passage |
| `search wall`, `search floor`, `search pool` | find two marks | 2 |
| `wait` | stand about | 1 |
| `look`, `map`, `notes`, `cast`, `help` | get your bearings | free |
| `think PERSON` | see which chambers their marks fit | free |
| `ask PERSON` | hear them boast | free |
| `hint` | learn the trail so far, and a good next step | free |
| `name PERSON`, `give up` | end the case, and see the replay | |
| `quit` | leave without the answer | |

Names can be cut short, as in `s w`, `t c` and `go arm`, except after `name`.

## What's proved, checked and tested
**Proved,** for calls that return:
- The list of suspects never leaves out anyone who could have filled the bucket, given the rules and
  the clues found. So when one suspect is left, nobody else fits.
- Two buckets never end up in the same hands.
- The water takes lower chambers first, and gives none back. You never stand in a flooded chamber,
  only the water gets you hauled out, and you can't go back down.
- Every move, search or wait that happens takes time. One that's refused changes nothing, and nor
  does any free command.
- A search adds just the true marks of the spot that you chose, in the chamber where you stand. No
  move, search or wait loses a clue.
- You win by naming the true picker, and in no other way.

**Checked each time that a case is dealt:** a detective who sees only what you would see plays it
against the same tide, and has to be left with the true picker as the only suspect. Otherwise the
case is thrown back. The hints come from that detective, so following them from the start wins.

**Only tested:** that dealing ends and obeys the cave's rules, that a collision swaps the right two
buckets, that every suspect really does fit (against a brute-force model), the exact costs and
routes, that what's possible isn't refused, that there's always a dry way uphill, that replies give
nothing away, reading your typing, and all the wording, including the map, the verdict and the
replay.
