# Whose Bucket Is This

This is a slapstick mystery game, set beneath the sea ice. You play it in a terminal, by typing a
line at a time.

One magnificent bucket of mussels has come up from the caves, and everyone claims to have filled it.
But the lamp failed, and whenever two gatherers collided they got up with each other's buckets.
Climb down, read the wreckage, and trace the bucket back uphill before the tide takes the clues.
You win by naming the picker, who is the one that really filled it.

## Running it
Build the game, and then start it in one of these ways:

    stet build
    tmp/main                          # a fresh case
    tmp/main --tide neap              # gentler; spring is harder
    tmp/main --case 42                # the same case every time

A fresh game's first line gives the options that replay it, as in
`A fresh case: --tide ordinary --case 4711`. The tide sets how hard the case is:

| Tide | Gatherers | Chambers | A chamber floods every |
|-|-|-|-|
| `neap` | 5 | 3 levels of 2 | 6 minutes |
| `ordinary` (the default) | 7 | 4 levels of 3 | 5 minutes |
| `spring` | 8 | 5 levels of 3 | 4 minutes |

On every tide, the lowest chamber stays dry for the first 11 minutes.

## A short game
The lines that you type are marked here with `>`. The game prints all the rest.

```text
$ tmp/main --tide neap --case 6
WHOSE BUCKET IS THIS

At low tide, 5 expert gatherers went under the sea ice, and each filled a
bucket with mussels. Then the lamp failed. They followed the ebb downhill to
the way out, and whenever two of them collided, they sat down hard and got
up with each other's buckets.

IVO came up holding the most magnificent bucket of mussels that anyone has
ever seen. Everyone claims to have filled it (ASK them). You have a working
lamp, so settling this is your job.

  WHO      HEAD (wall)  FEET (floor)  SNACK (pool)
  Agatha   braid        one boot      sandwich
  Barnaby  braid        clogs         pickle
  Cosmo    braid        flippers      toffee
  Gus      saucepan     one boot      toffee
  Ivo      saucepan     flippers      pickle

Every chamber saw one collision, and the lowest came last. Both people left
a mark on the wall, the floor and the pool. Nobody collided twice on one
level, and anyone who missed everybody there kept their bucket. So begin at
the bottom: find whom Ivo hit, for that's who had the bucket before. Then
follow that person on the level above, and so on to the top.

The tide has turned, and will take the lowest chamber first. Type MAP to see
the cave, HELP for the other commands, or DOWN to take the rope.

[At the hole. The clock starts when you go DOWN.]
> down

THE BALLROOM, level 3. A vast oval, polished by ten thousand tides. Nobody
has ever crossed it in a straight line.

  wall   not searched
  floor  not searched
  pool   not searched
  up     to the Boudoir (22 min)
  left   to the Bakery (16 min)

[The Ballroom has 10 minutes left.]
> search wall

You run the lamp along the wall, and find a saucepan maker's name, stamped
backward. Beside that: a saucepan-shaped dent, with handle.

  Noted: saucepan + saucepan

[The Ballroom has 8 minutes left.]
> think ivo

Ivo: saucepan, flippers, pickle. Taking each chamber by itself:

  Level 3  Ballroom   YES, with Gus

[The Ballroom has 8 minutes left.]
> quit

You slip away home. Behind you, the argument goes on.

To play this case again: --tide neap --case 6
```

That one search showed that Ivo had the bucket from Gus. To play on, you would go up to level 2
and find whom Gus hit there.

## How to play
Every chamber saw one collision, and nobody collided twice on a level. Both people left a mark on
the wall (their heads), the floor (their feet) and the pool (their snacks). You know who came up
with the bucket. Find whom they hit on the lowest level, then follow that person on the level above,
and so on to the top. Someone who hit nobody on a level kept their bucket. One missing mark rules a
chamber out, so look for the rarest quirk first.

If a level gets away, `hint` leads on uphill, to shorten the list of suspects. It tells you to gamble
once it has no clue left to send you to, or there are no more suspects than people who may have
carried the bucket out of the level that it would search. It never says so while clues in reach could
shorten the list. But a hint may still lead on when nothing in reach will shorten it.

| Type | To | Minutes |
|-|-|-|
| `up`, `down`, `left`, `right`, `go CHAMBER` | move | 1 for each passage |
| `search wall`, `search floor`, `search pool` | find two marks | 2 |
| `look wall`, `look floor`, `look pool` | search in just the same way | 2 |
| `wait` | stand about | 1 |
| `look`, `map`, `notes`, `cast`, `help` | get your bearings | free |
| `think PERSON` | see which chambers their marks fit | free |
| `ask PERSON` | hear them boast | free |
| `picture`, `picture CHAMBER` | see the collision in a chamber that you've searched | free |
| `trail LEVEL PERSON`, `trail LEVEL clear` | jot who carried the bucket into a level, or rub it out | free |
| `trail` | see your jots, and what your clues say of each | free |
| `hint` | learn how far the bucket is traced, and a good next step | free, but it forfeits a star |
| `name PERSON`, `give up` | end the case, and see the replay and how you did | |
| `quit` | leave without the answer | |

Names can be cut short, as in `s w`, `t c` and `go arm`, except after `name`. A chamber needs at
least two letters. `the` is skipped, as in `go to the sauna`, unless it's the only word after `go` or
`picture`, where it's short for the Theatre.

## Picturing a collision
`picture` tells who ran into whom in the chamber where you stand, and how they landed. `picture arm`
does the same for the Armoury from anywhere, even once it has flooded or you're hauled out. It says
nothing of the bucket.

First you have to search every spot there that isn't spoiled. A picture never tells you more than
your clues do, so if a spoiled spot leaves more than one pair who could have fallen there, it says
that the chamber has no more to show, and lists those pairs in the cast's order. You get the picture
once clues from the rest of that level leave just one. In a few cases, no clue ever does.

## The trail
`trail 3 gus` jots that Gus carried the bucket into level 3, in place of any earlier jot there. You
can jot anywhere, even once you're hauled out. Jots are only opinions, and change no clue, hint,
verdict or star. Each is judged afresh whenever it's shown, from all your clues and the opening's
rules, elimination included. It gets the first of these that applies:

| Your clues say | When |
|-|-|
| `ruled out` | that person can't have carried it in |
| `proved` | nobody else can have |
| `clashes with level N` | it can't be true together with your jot on level N, the nearest lower one that isn't ruled out |
| `possible` | otherwise |

## How you did
After `name` or `give up`, a debrief shows who really carried the bucket into each level, where it
changed hands, how many people your clues allowed, and your jot. For the lowest level that you left
unproved, it gives one more search that would have proved it, or says that it needed at least two.

Then you get a star for each of these:
1. You named the picker.
2. You did so with proof: your clues left nobody else.
3. You did so with proof, and never asked for a hint. **Any `hint` forfeits this star,** even at the
   hole. `think` and `trail` don't.
4. You did so with proof, weren't hauled out, and spent no more minutes than par, counting the rope.

Par is the most minutes that following the hints from the start can take to leave just the picker,
however their toss-ups are settled. A toss-up is where a hint finds two of a chamber's spots equally
good to search. The ranks, from no stars to four, are Bait, Lucky Limpet, Able Paddler,
Chief Winkler and Grand Inspector of Buckets.

## What's proved and what's only tested
What's proved holds in every game, and what's tested has only been tried in some. The proofs start
from a command that has been understood, and they don't rule out a crash or a hang. Reading your
typing, typos included, is only tested. So is the wording of every reply, such as the map, the notes,
`think` and the replay, which the tests compare with what really happened.

**The case is fair.** It's proved that what really happened always fits the evidence and the opening's
rules, and that a finished search adds just that spot's true marks, which you never lose. Each case is
checked as it's dealt, and thrown back unless the hints solve it. That check is proved to be enough:
if you take the hints' steps from the start, however you settle the toss-ups, you're never hauled out,
and the steps only run out when nobody but the picker fits. Another sensible route can still run out
of time. It's only tested that dealing is quick, that the party and the cave have the sizes above, and
that the bucket changes hands on nearly every level.

**The clock is honest.** It's proved that the water keeps to the times above, lowest chamber first, and
that you never stand in it. You're hauled out just when it catches you searching or waiting, and can't
go back down. Each move, search or wait that's allowed costs just what the table says, a walk takes the
shortest dry way, and all else is free. src/rules.stet has those rules as the proofs read them. It's
only tested that there's always a dry way out below the top level.

**Nothing spoils the answer.** It's proved that until you name someone or give up, no reply gives away
more than the opening and your own clues do. That covers the very words on the screen.

**Hints are safe.** It's proved that a hint's step never gets you hauled out, that a hint only tells
you to name someone if nobody else fits, and that its list of suspects leaves out nobody who fits. It's
only tested that everyone on that list does fit, that past a lost level the hints follow the right
person, and that they never say to gamble too early. Once you've strayed, they can lose a case that
another route would have won.

**The trail and the pictures don't lie.** It's proved that a jot that's judged proved is true, that one
that's ruled out is false, and that two that clash aren't both true. It's also proved that a picture
says "yet" just while its chamber has a spot left to search, that the two in it really fell there, and
that a list of pairs leaves out none that fits. It's only tested that they tell you all that your clues
settle, and that the pairs come in the cast's order.

**The verdict and the stars are earned.** It's proved that you get one try, and win just by naming the
picker. Only a win earns a star, and you only get a second if nobody else fits your clues. With those
two, you get the third and the fourth just as described above, and the hints' steps earn all four if
you never ask for them. No jot or picture changes a clue, a hint, a star or whether you win. It's only
tested that every route which leaves just the picker earns the second star, that par is no more than
the slowest way of following the hints, and that the debrief is right.

**You can play a case again.** It's proved that a fresh game prints its tide and number before it
starts. It's only tested that those options give the same game, and that a number keeps its case from
one version to the next.
