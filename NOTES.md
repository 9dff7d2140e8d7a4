# Notes

## Open questions
- SPEC.md doesn't say whether someone who is hauled out may still name the picker. Here they may,
  with the notes that they have. What they lose is every clue that they hadn't reached.
- "Some route" could mean one that only a clairvoyant would take. Here it means more: a route that
  can be chosen step by step, from the map and the clues found so far.

## Rules that must always hold
1. Exactly one person fits the evidence, and it's the person who filled the bucket.
2. I can always reach enough clues before they flood, without guessing.
3. The wreckage never lies, and nothing gives away more than I've found.
4. Moving and searching cost time. Thinking, and mistyping, are free.
5. The tide takes the lowest chamber first. I never stand or search under water: if I linger, I'm
   hauled out, and I keep my notes.
6. I win if I name the true picker, and only then.
7. The replay shows every collision, in order, and agrees with the clues and the verdict.
