# Notes

## Rules that must always hold
1. Exactly one person fits the evidence, and it's the person who filled the bucket.
2. If I follow the hints from the start, I'm left with just the picker, however I settle the
   toss-ups. Taking the same steps without asking for them earns all four stars. A toss-up is where a
   hint picks one of a chamber's spots over another only because it's listed first. This is SPEC.md's
   "some route": one that's chosen from what I know. Other sensible routes needn't win.
3. Nothing tells me more than my clues do. A hint and the trail use only what I know. A picture never
   says that a pair fell unless my clues have settled it, and neither the pairs that it lists nor
   their order give anything away.
4. Moving, searching and waiting cost time, and looking at a spot, as in `look wall`, is a search.
   Thinking, picturing, the trail and hints cost none, and nor does a line that isn't understood.
   Neither a jot nor a picture changes a clue, hint, verdict or star, and a picture changes no jot.
5. The tide takes the lowest chamber first. I never stand or search under water: if I linger, I'm
   hauled out. I keep my notes, and may still name the picker.
6. I win if I name the true picker, and only then. A guess never earns more than one star.
7. The wreckage never lies, and nor does the trail or a picture. What the trail calls proved is true,
   and what it rules out is false. The pairs that a picture lists include the true one.
8. The replay shows every collision, in order, and agrees with the clues and the verdict. A picture
   has the same two people as the replay, and the same landing.
9. Nobody in the cast is clumsy while they can see.
10. A slip in a direction never takes me somewhere else. After `go`, a direction with a letter
    dropped, doubled or swapped with the next either means that direction or costs nothing.
11. A hint never gets me hauled out. It tells me to gamble only when no clues still in reach could
    shorten the list.
12. A tide and a case number give the same case in every version of the game that keeps rule 2. A
    fresh game's first line gives the options that replay it.

## Other rules
- A game starts, and ends, without a noticeable wait.
- The rope takes a minute, and leads only to the lowest chamber. There's no climbing out: the picker
  is named from wherever the player is.
- A chamber with 2 minutes left can still be searched, and one with 0 can be left but not entered. A
  search that the water interrupts finds nothing.
- A walk that has no dry way is refused, as is a search of a spot that's spoiled or already searched.
- Some chambers have one spoiled spot, which the map shows from the start.
- Every chamber below the top level has a passage to one that floods later. On the top level the
  water can cut the player off, and then the last warning says to name someone, and not to move.
- The two marks on a spot come in a fixed order, which doesn't say who left which.
- The bucket changes hands on every level, or all but one. It may come back to its picker.
- `think` takes each chamber by itself. `hint` also reasons by elimination across a level, and names
  the picker once only one fits.
- Once a level is past settling, `hint` leads on uphill. A person is open on a level if they may have
  carried the bucket out of it, and the clues don't settle whom they would have had it from. The hint
  takes the lowest level that has someone open, and a spot that can still be searched in time whose
  marks aren't known from that chamber's other clues. It follows the first open person there, in the
  cast's order, as if they were known to have carried the bucket out. A hint that says to gamble
  gives no step.
- `trail` takes a level as the map numbers it, so not `03` or `+3`, and `clear` has to be whole, since
  `c` is Cosmo. Punctuation and words such as "the" are skipped, as in every command. Anything else
  after `trail` changes nothing, and the player is told the form.
- Neither a jot nor the pairs that fit a picture are judged by which cases the dealer throws back.
- A jot can clash with a lower one that itself clashes.
- The debrief's one more search is on the lowest unproved level, and goes by what was really there,
  whether or not there was time. It's in the first chamber to flood that has one, and then wall, floor,
  pool. A spoiled spot never counts. With none, the level "needed at least two more searches".
- A line that isn't understood, such as `hint me`, forfeits no star.
- Par isn't told until the debrief.
- Only the words after the verb decide whether `the` is alone, and punctuation doesn't count. So
  `please go the!` means the Theatre, but `go the please` asks where, and `picture at the` is `picture`.
- A name that's cut short has to have one meaning, or the game asks again for free.
- An empty line is `look`. `exit` and the end of the input are `quit`, which doesn't ask first.
  Winning, losing and quitting all exit with 0.
