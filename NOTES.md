# Notes

## Open questions
None.

## Rules that must always hold
1. Exactly one person fits the evidence, and it's the person who filled the bucket.
2. If I follow the hints from the start, I'm left with just the picker, however I settle the
   toss-ups. A toss-up is where a hint picks one of a chamber's spots over another only because it's
   listed first. This is SPEC.md's "some route": one that's chosen from what I know. Other sensible
   routes needn't win.
3. The wreckage never lies, and nothing gives away more than I've found.
4. Moving and searching cost time. Thinking is free, and so is a line that isn't understood. Looking
   at a spot, as in `look wall`, is a search.
5. The tide takes the lowest chamber first. I never stand or search under water: if I linger, I'm
   hauled out. I keep my notes, and may still name the picker.
6. I win if I name the true picker, and only then.
7. The replay shows every collision, in order, and agrees with the clues and the verdict.
8. Nobody in the cast is clumsy while they can see.
9. A slip in a direction never takes me somewhere else. After `go`, a direction with a letter
   dropped, doubled or swapped with the next either means that direction or costs nothing.
10. A hint uses only what I know, and never gets me hauled out. It tells me to gamble only when no
    clues still in reach could shorten the list.

## Other rules
- A tide and a case number give the same case in every version of the game that keeps rule 2.
  It's also the case that earlier versions gave, unless a toss-up could lose that one.
- A game starts without a noticeable wait.
- The rope takes a minute, and leads only to the lowest chamber. There's no climbing out: the picker
  is named from wherever the player is.
- A chamber with 2 minutes left can still be searched, and one with 0 can be left but not entered. A
  search that the water interrupts finds nothing.
- A walk takes the shortest dry way. One that has no dry way is refused, as is a search of a spot
  that's spoiled or already searched, and those cost nothing.
- Some chambers have one spoiled spot, which the map shows from the start.
- Every chamber below the top level has a passage to one that floods later. On the top level the
  water can cut the player off, and then the last warning says to name someone, and not to move.
- The two marks on a spot come in a fixed order, which doesn't say who left which.
- The bucket changes hands on every level, or all but one. It may come back to its picker.
- `think` takes each chamber by itself. `hint` also reasons by elimination across a level, and names
  the picker once only one fits.
- Once a level is past settling, `hint` leads on uphill. A person is open on a level if they may have
  carried the bucket out of it, and the clues don't settle whom they would have had it from. The hint
  takes the lowest level that has someone open, and a spot that can still be searched in time whose
  marks aren't known from that chamber's other clues. It follows the first open person there, in the
  cast's order, as if they were known to have carried the bucket out. With no such level, or once the
  player is hauled out, it says to gamble and gives no step.
- A name that's cut short has to have one meaning, or the game asks again for free.
- An empty line is `look`. `exit` and the end of the input are `quit`, which doesn't ask first.
  Winning, losing and quitting all exit with 0.
