# Reviews
The owner has decided all five items below. That the hints can lose a case after a wasted minute isn't
a fault, and stays. The other four are fixed.

## 2027-01-06, after `picture` was added
**No bug found.**

### What was tried
- 3,000 games (cases 1 to 1,000 on each tide) against a separate brute-force model, following the
  hints, straying from them or playing at random. The clock, walks, marks, being hauled out or cut
  off, `think`, hints, jots, pictures, the debrief and the stars all agreed with it. In all 750 games
  that kept to the hints, the same steps without asking earned four stars.
- 15,000 cases from across the fresh numbers, dealt and given up. None failed, and the slowest took
  0.3 s.
- Odd typing: CRLF, tabs, NUL, names cut short, two names, `name not gus`, a chamber from another
  cave, no last newline, a line of 5 million words and one of 100 MB. Also the game piped into
  itself, a closed input, a folder as input, bad options, and zero and negative case numbers.

### For the owner to decide
README.md or NOTES.md allows each of these, but a player could mind.

1. **A fully searched chamber may not be pictured, though the ticket says that it is.** This is the
   open question in NOTES.md. With `--tide spring --case 3`, type `down`, `go sauna`, `s f`, `s p`,
   `picture`. The ticket gives "In the Sauna, Barnaby runs into Gus." and their landing. The game says
   "You can't picture the Sauna yet.", and here no search anywhere can change that, since Dorrit with
   Edgar fits every clue too. The "yet" doesn't say what's missing, and invites the player to spend
   minutes on it. Of cases 1 to 1,000, by the model:

   | Tide | Have a chamber whose own spots aren't enough | Have one that can never be pictured |
   |-|-|-|
   | neap | 132 | 0 |
   | ordinary | 604 | 8 |
   | spring | 847 | 77 |

2. **After one wasted minute, the hints can lose a case that could still be proved.** With
   `--tide neap --case 264`, type `down`, `wait`, and then do all that the hints say. They end in a
   gamble between Barnaby and Fenna. Add `search floor` after their first search, and they prove that
   it's Fenna. Of cases 1 to 300, that one `wait` lost 2 on neap, none on ordinary and 6 on spring,
   and in each a single different step would have saved it.
3. **`picture the` doesn't name the Theatre, though `picture th` and `picture thea` do.** The ticket
   allows any two letters or more. With `--case 1`, type `down`, `go th`, `s w`, `s f`, `s p`, `left`,
   `picture the`. The reply is about the Boudoir, where the player stands. It costs nothing.

## 2027-01-06, a second review, looking where the first didn't
**No bug found.**

### What was tried
- Every case that a fresh game can get: 1 to 99,999 on each tide, dealt, mapped and given up. None
  failed, no two read the same, and the slowest took 0.4 s. Blindly naming whoever came up with the
  bucket wins about as often as chance: 21% on neap, 14% on ordinary and 12% on spring.
- Three earlier versions, built from the history. 900 random games read the same as before `picture`,
  and, up to the debrief, as before the trail. Of cases 1 to 300, none on neap, 10 on ordinary and 67
  on spring differ from before the toss-ups were mended, which are the counts in that ticket.
- The line about playing again, from 300 fresh games. Each gave the same game.
- A pseudo-terminal: Ctrl-D alone and in mid-line, Ctrl-C, being stopped and continued, the signal
  for a resize, and over five idle minutes. Also an arrow key, broken UTF-8, a byte-order mark, a
  no-break space, curly quotes, and output to a full device.
- 900 games that followed the hints but for up to 15 `wait`s, against a separate brute-force model of
  whether the clues in reach could still shorten the list. That found the first item below.

### For the owner to decide
The three items above are still open. These two are new.

1. **A hint can say "more clues may shorten the list" when no clue can.** With
   `--tide spring --case 217`, type `down`, `s p`, `go pantry`, `s w`, `s f`, `wait` six times, and
   `hint`. Any of the eight could have carried the bucket into level 5, which is past settling. Each
   leads back to a different picker, so all eight stay suspects whatever is found above. Yet the hints
   give 28 more steps with those words, and then say to gamble among the same eight. It's just the
   rule in NOTES.md, which a ticket asked for, and it can't lose a case. But README.md says that the
   hints lead on "for as long as more clues could shorten the list", and they go on for longer. Of 300
   such games on each tide:

   | Tide | Were told that more clues may help | Were told so at least once when none could |
   |-|-|-|
   | neap | 67 | 15 |
   | ordinary | 115 | 41 |
   | spring | 175 | 126 |

2. **Ctrl-C loses a fresh case's number.** The number is only told in the game's last line. `quit`
   and Ctrl-D print that line, but `down` and then Ctrl-C ends the game without it. So a player who
   leaves a fresh case that way can't try it again or pass it on.
