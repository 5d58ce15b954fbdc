# Reviews

## 2027-01-07, at 71e9791

### Bug: a nudge can take 18 seconds in ordinary play
Start `tmp/main 4315`, and type:

    grind C 2, water C, paint C, water C 3, pour C A 2, water C
    nudge

**The right answer** comes within two seconds. NOTES.md says "In ordinary play, a nudge answers
within two seconds, with three dishes too", as the owner asked in the ticket for nudges. This is
ordinary play: six moves that waste nothing, paint one stroke and leave dish A ready for the next.

**The program** prints nothing for 6 to 7 seconds, and then "I see no short way from here. Type
undo 3, and ask again." Asking again takes as long again.

Here are more, each timed three times on an idle machine, with the time all spent computing:

| Commission | Moves before `nudge` | Time | Memory |
|-|-|-|-|
| 4315 | `w b, g c 2, w c, paint c, w c 3, p c a 2, w c, p c b 2` | 18 s | 700 MB |
| 3391 | `g c 2, w c, p c a, p c b, w c 3, p b c, w b, w b, d c 3, w c 2, p b a` | 6 s | 380 MB |
| 3286 | `w c 4, g c, paint c, g a, w c, w b 3, p b a, p a b, d c 1` | 2.6 to 4 s | 220 MB |
| 41 | `g c, w c 4, p c b 2, w c 2, w a, w b, d c 1, g c, d c 1, p b a` | 2.3 s | 130 MB |

The last three do find a way. Slow positions are rare, and I found these by searching for them, so
there may be worse. In commission 4315, on a busy machine, 14 of 2,188 positions six moves in took
over two seconds.

### For the owner to decide
- **Should an undo or restart stand when a move after it is refused or misspelled?** After
  `g a, w a, paint a`, the line `restart, water Z` answers "You can't water Z: there's no dish Z."
  and "Nothing was taken back.", and the pine stays painted. TICKET.md says that the restart is done
  first, and that the reply begins "You start again." But NOTES.md's rule 5 says that a refused line
  costs nothing. This is deliberate, and it's the open question in NOTES.md. No work is lost, but a
  player who expects the ticket's behavior, and retypes only the move, makes it on the old dishes.
  After a misspelling, as in `restart, watr a`, the reply doesn't say that the restart wasn't done.

### What I tried, and found right
- 194 nudges from early in a painting, where the tests don't compare them, against a separate solver
  that tries every short way. All matched word for word. Another 13 were too large for that solver.
- About 98,000 random commissions, with numbers up to 2^63 - 1. Each recipe could be typed back in,
  and doing as the nudges said from a stray position always finished the painting.
- 3,000 lines that undo or restart and go on with allowed moves, against the same typed as two
  lines, with further undos after them. Some began on a finished painting.
- Odd lines: stray commas, `undo 1,000`, `restart, restart`, huge, signed and zero numbers, tabs,
  CR LF, bytes that aren't UTF-8, a move after the last stroke, and `next` from the last number.
  Also bad arguments, and standard input that's closed or is a folder.
- That a refused undo or restart doesn't end a nudge's "already asked", and an accepted one does.
- 100,000 pours on one line, then `undo, p b a` and `restart, w a`: about a second in all.
- A dead end that gets no warning, which the owner has accepted: `g b 2, w b, p b a, d b 1, w b 2`
  in commission 1. A nudge there says what to undo.
