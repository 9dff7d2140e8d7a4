# Whose Bucket Is This

A slapstick mystery beneath the sea ice, played a line at a time in a terminal.

One magnificent bucket of mussels has come up from the caves, and everyone claims to have filled it.
But the lamp failed, and whenever two gatherers collided they got up with each other's buckets.
Climb down, read the wreckage, and trace the bucket back uphill before the tide takes the clues.

    stet build
    tmp/main                          # a fresh case
    tmp/main --tide neap              # gentler; spring is harder
    tmp/main --case 42                # the same case every time

A fresh game's first line gives the options that replay it, as in
`A fresh case: --tide ordinary --case 4711`.

| Tide | Gatherers | Chambers | A chamber floods every |
|-|-|-|-|
| `neap` | 5 | 3 levels of 2 | 6 minutes |
| `ordinary` (the default) | 7 | 4 levels of 3 | 5 minutes |
| `spring` | 8 | 5 levels of 3 | 4 minutes |

On every tide, the lowest chamber stays dry for the first 11 minutes.

## How to play
Every chamber saw one collision, and nobody collided twice on a level. Both people left a mark on
the wall (their heads), the floor (their feet) and the pool (their snacks). You know who came up
with the bucket. Find whom they hit on the lowest level, then follow that person on the level above,
and so on to the top. Someone who hit nobody on a level kept their bucket. One missing mark rules a
chamber out, so look for the rarest quirk first.

If a level gets away, `hint` leads on uphill, to shorten the list of suspects. It tells you to gamble
once it has no clue left to send you to, or there are no more suspects than people who may have
carried the bucket out of the level that it would search. It never says so while clues in reach could
shorten the list. But a hint may still lead on when nothing in reach will shorten it.

| Type | To | Minutes |
|-|-|-|
| `up`, `down`, `left`, `right`, `go CHAMBER` | move | 1 for each passage |
| `search wall`, `search floor`, `search pool` | find two marks | 2 |
| `look wall`, `look floor`, `look pool` | search in just the same way | 2 |
| `wait` | stand about | 1 |
| `look`, `map`, `notes`, `cast`, `help` | get your bearings | free |
| `think PERSON` | see which chambers their marks fit | free |
| `ask PERSON` | hear them boast | free |
| `picture`, `picture CHAMBER` | see the collision in a chamber that you've searched | free |
| `trail LEVEL PERSON`, `trail LEVEL clear` | jot who carried the bucket into a level, or rub it out | free |
| `trail` | see your jots, and what your clues say of each | free |
| `hint` | learn how far the bucket is traced, and a good next step | free, but it forfeits a star |
| `name PERSON`, `give up` | end the case, and see the replay and how you did | |
| `quit` | leave without the answer | |

Names can be cut short, as in `s w`, `t c` and `go arm`, except after `name`. A chamber needs at
least two letters. `the` is skipped, as in `go to the sauna`, unless it's the only word after `go` or
`picture`, where it's short for the Theatre.

## Picturing a collision
`picture` tells who ran into whom in the chamber where you stand, and how they landed. `picture arm`
does the same for the Armoury from anywhere, even once it has flooded or you're hauled out. It says
nothing of the bucket.

First you have to search every spot there that isn't spoiled. A picture never tells you more than
your clues do, so if a spoiled spot leaves more than one pair who could have fallen there, it says
that the chamber has no more to show, and lists those pairs in the cast's order. You get the picture
once clues from the rest of that level leave just one. In a few cases, no clue ever does.

## The trail
`trail 3 gus` jots that Gus carried the bucket into level 3, in place of any earlier jot there. You
can jot anywhere, even once you're hauled out. Jots are only opinions, and change no clue, hint,
verdict or star. Each is judged afresh whenever it's shown, from all your clues and the opening's
rules, elimination included. It gets the first of these that applies:

| Your clues say | When |
|-|-|
| `ruled out` | that person can't have carried it in |
| `proved` | nobody else can have |
| `clashes with level N` | it can't be true together with your jot on level N, the nearest lower one that isn't ruled out |
| `possible` | otherwise |

## How you did
After `name` or `give up`, a debrief shows who really carried the bucket into each level, where it
changed hands, how many people your clues allowed, and your jot. For the lowest level that you left
unproved, it gives one more search that would have proved it, or says that it needed at least two.

Then you get a star for each of these:
1. You named the picker.
2. You did so with proof: your clues left nobody else.
3. You did so with proof, and never asked for a hint. **Any `hint` forfeits this star,** even at the
   hole. `think` and `trail` don't.
4. You did so with proof, weren't hauled out, and spent no more minutes than par, counting the rope.

Par is the most minutes that following the hints from the start can take to leave just the picker,
however their toss-ups are settled. The ranks, from no stars to four, are Bait, Lucky Limpet, Able
Paddler, Chief Winkler and Grand Inspector of Buckets.

## What's proved, checked and tested
The hints come from a built-in detective, who knows only what you know. A toss-up is where it finds
two of a chamber's spots equally good to search.

**Proved.** The proofs start from a command that has been understood, and all but the first and the
last two stop short of the words on the screen. They don't rule out a crash or a hang.
- Unless you gave the case's number, a first line with the tide and number that will be played is
  printed before the game starts.
- A game starts at the hole, with nothing found, in the case that it was given.
- What really happened fits the evidence, from the deal and after every command. Nobody collides
  twice on a level, a collision swaps just the buckets of the two who fell, and two buckets never end
  up in the same hands.
- The list of suspects never leaves out anyone who could have filled the bucket, given the rules and
  the clues found. So the picker is always on it, and when the detective settles on one person,
  nobody else fits.
- The water takes lower chambers first, at the times given above, and gives none back. You never
  stand in a flooded chamber. You're hauled out just when it catches you searching or waiting, and
  you can't go back down.
- Every move, search or wait that the rules allow is done, and costs just what the table above says.
  A walk follows real passages, by the shortest way that stays dry. Anything else, such as a
  direction with no passage or a free command, costs nothing and changes nothing in the cave.
- A search that you finish adds just the true marks of the spot that you chose, in the chamber where
  you stand. Nothing loses a clue.
- The step that a hint chooses never gets you hauled out, wherever you've strayed.
- You win by naming the true picker, and in no other way. You get one try, and being hauled out
  doesn't end the game.
- A jot that's judged proved is true, one that's ruled out is false, and two that clash aren't both
  true. Only you change a jot.
- Picturing takes no time, and changes no clue, jot, hint or star. It says "yet" just when the chamber
  has an unspoiled spot that you haven't searched. The two in a picture really fell there, and no other
  pair fits your clues. A list of pairs leaves out none that fits your clues, so it has the true one.
- Only a win earns a star, and you only get a second if nobody else fits your clues. With those two,
  you get the third just when you never asked for a hint, and the fourth just when you weren't hauled
  out and are within par.
- If you take the hints' steps from the start to their end without asking for them, and name the
  picker, you earn all four stars, however you settle the toss-ups.
- Your jots change no clue, no star and no win or loss, nor any reply but the trail and the one that
  ends the case.
- Until you name someone or give up, no reply gives away more of what happened than the opening and
  your own clues do. That includes hints, the trail, pictures, and a list of pairs and its order.

src/rules.stet has the rules of a move, a search and a wait, as the proofs read them.

**Checked each time that a case is dealt:** the detective plays it against the same tide, and has to
be left with just the true picker, whichever way each toss-up goes. Otherwise the case is thrown
back. It's proved that this check is enough: in every case that's dealt, if you take the hints' steps
from the start and settle those toss-ups in any way, you're never hauled out, each step takes time,
and the steps only run out when exactly one person fits the evidence, who is the picker. Nothing
proves that the hints' choices are the best ones, and another sensible route can still run out of time.

**Only tested:**
- That dealing and working out par end quickly and without a crash, and that a number keeps
  giving the same case (about 200 on each tide are pinned).
- That the options in a fresh game's first line print just the rest of that game, and that Ctrl-C
  doesn't lose the line.
- That the detective notices every toss-up, and that no case is thrown back for one that it would win.
- The numbers of gatherers and chambers above, that below the top level there's always a dry way
  out, and that the bucket changes hands on nearly every level.
- That every suspect really does fit, against a brute-force model.
- That a jot is called proved, ruled out or clashing whenever it should be, and the debrief's counts
  and its one more search, against a brute-force model.
- That a searched chamber is pictured whenever only one pair fits, and that otherwise every pair listed
  does fit and they're in the cast's order, against a brute-force model. Also that it's the chamber you
  meant, and that the words have the replay's two people and its landing.
- That par is no more than the slowest way of following the hints, against playing every route, and
  that any route which leaves just the picker counts as proof.
- That jots change nothing in the last reply but their own column.
- That typing what the hints say wins, and that they're true and can be followed once you've
  strayed. After that, they can lose a case that another route would have won.
- That past a lost level the hints follow the right person, against a brute-force model, and only say
  to gamble when no clues in reach could shorten the list, whatever they showed. Also that they only
  lead on if knowing every collision on that level and above would shorten it.
- Reading your typing, and so that a mistyped line is free unless it spells another command. Every
  direction with a letter dropped, doubled or swapped is tried against every chamber.
- All the wording. The opening, the map, the notes, `look`, `think`, the status line, the floods,
  the verdict, the replay and the debrief's table are each compared with what really happened in
  dealt cases.
