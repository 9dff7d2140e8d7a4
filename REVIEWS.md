# Reviews

## 2027-01-06, after `picture` was added
**No bug found.**

### What was tried
- 3,000 games (cases 1 to 1,000 on each tide) against a separate brute-force model, following the
  hints, straying from them or playing at random. The clock, walks, marks, being hauled out or cut
  off, `think`, hints, jots, pictures, the debrief and the stars all agreed with it. In all 750 games
  that kept to the hints, the same steps without asking earned four stars.
- 15,000 cases from across the fresh numbers, dealt and given up. None failed, and the slowest took
  0.3 s.
- Odd typing: CRLF, tabs, NUL, names cut short, two names, `name not gus`, a chamber from another
  cave, no last newline, a line of 5 million words and one of 100 MB. Also the game piped into
  itself, a closed input, a folder as input, bad options, and zero and negative case numbers.

### For the owner to decide
README.md or NOTES.md allows each of these, but a player could mind.

1. **A fully searched chamber may not be pictured, though the ticket says that it is.** This is the
   open question in NOTES.md. With `--tide spring --case 3`, type `down`, `go sauna`, `s f`, `s p`,
   `picture`. The ticket gives "In the Sauna, Barnaby runs into Gus." and their landing. The game says
   "You can't picture the Sauna yet.", and here no search anywhere can change that, since Dorrit with
   Edgar fits every clue too. The "yet" doesn't say what's missing, and invites the player to spend
   minutes on it. Of cases 1 to 1,000, by the model:

   | Tide | Have a chamber whose own spots aren't enough | Have one that can never be pictured |
   |-|-|-|
   | neap | 132 | 0 |
   | ordinary | 604 | 8 |
   | spring | 847 | 77 |

2. **After one wasted minute, the hints can lose a case that could still be proved.** With
   `--tide neap --case 264`, type `down`, `wait`, and then do all that the hints say. They end in a
   gamble between Barnaby and Fenna. Add `search floor` after their first search, and they prove that
   it's Fenna. Of cases 1 to 300, that one `wait` lost 2 on neap, none on ordinary and 6 on spring,
   and in each a single different step would have saved it.
3. **`picture the` doesn't name the Theatre, though `picture th` and `picture thea` do.** The ticket
   allows any two letters or more. With `--case 1`, type `down`, `go th`, `s w`, `s f`, `s p`, `left`,
   `picture the`. The reply is about the Boudoir, where the player stands. It costs nothing.
