# Reviews

## 2027-01-07, at 71e9791

### Bug: a nudge can take 18 seconds in ordinary play
Start `tmp/main 4315`, and type:

    grind C 2, water C, paint C, water C 3, pour C A 2, water C
    nudge

**The right answer** comes within two seconds. NOTES.md says "In ordinary play, a nudge answers
within two seconds, with three dishes too", as the owner asked in the ticket for nudges. This is
ordinary play: six moves that waste nothing, paint one stroke and leave dish A ready for the next.

**The program** prints nothing for 6 to 7 seconds, and then "I see no short way from here. Type
undo 3, and ask again." Asking again takes as long again.

Here are more, each timed three times on an idle machine, with the time all spent computing:

| Commission | Moves before `nudge` | Time | Memory |
|-|-|-|-|
| 4315 | `w b, g c 2, w c, paint c, w c 3, p c a 2, w c, p c b 2` | 18 s | 700 MB |
| 3391 | `g c 2, w c, p c a, p c b, w c 3, p b c, w b, w b, d c 3, w c 2, p b a` | 6 s | 380 MB |
| 3286 | `w c 4, g c, paint c, g a, w c, w b 3, p b a, p a b, d c 1` | 2.6 to 4 s | 220 MB |
| 41 | `g c, w c 4, p c b 2, w c 2, w a, w b, d c 1, g c, d c 1, p b a` | 2.3 s | 130 MB |

The last three do find a way. Slow positions are rare, and I found these by searching for them, so
there may be worse. In commission 4315, on a busy machine, 14 of 2,188 positions six moves in took
over two seconds.

### For the owner to decide
- **Should an undo or restart stand when a move after it is refused or misspelled?** After
  `g a, w a, paint a`, the line `restart, water Z` answers "You can't water Z: there's no dish Z."
  and "Nothing was taken back.", and the pine stays painted. TICKET.md says that the restart is done
  first, and that the reply begins "You start again." But NOTES.md's rule 5 says that a refused line
  costs nothing. This is deliberate, and it's the open question in NOTES.md. No work is lost, but a
  player who expects the ticket's behavior, and retypes only the move, makes it on the old dishes.
  After a misspelling, as in `restart, watr a`, the reply doesn't say that the restart wasn't done.

### What I tried, and found right
- 194 nudges from early in a painting, where the tests don't compare them, against a separate solver
  that tries every short way. All matched word for word. Another 13 were too large for that solver.
- About 98,000 random commissions, with numbers up to 2^63 - 1. Each recipe could be typed back in,
  and doing as the nudges said from a stray position always finished the painting.
- 3,000 lines that undo or restart and go on with allowed moves, against the same typed as two
  lines, with further undos after them. Some began on a finished painting.
- Odd lines: stray commas, `undo 1,000`, `restart, restart`, huge, signed and zero numbers, tabs,
  CR LF, bytes that aren't UTF-8, a move after the last stroke, and `next` from the last number.
  Also bad arguments, and standard input that's closed or is a folder.
- That a refused undo or restart doesn't end a nudge's "already asked", and an accepted one does.
- 100,000 pours on one line, then `undo, p b a` and `restart, w a`: about a second in all.
- A dead end that gets no warning, which the owner has accepted: `g b 2, w b, p b a, d b 1, w b 2`
  in commission 1. A nudge there says what to undo.

## 2027-01-07, a second review, at 06be0e1

I found no new bug. The slow nudge above is still there, and the owner's question is still open.

### More on the slow nudge
These should also answer within two seconds. I found them by searching near the positions above.
Times varied a lot between runs: the six-move position above took 15 s here, so these are more cases
for a fix to be tried on, and don't show that the worst case is worse.

| Commission | Moves before `nudge` | Time | Memory |
|-|-|-|-|
| 4315 | `g c 2, w c, paint c, w c 3, p c a 2, p c b, w b` | 17 to 26 s | 470 MB |
| 3391 | `g c 2, w c, p c a, p c b, w c 3, p b c, w b, w b, d c 3, w c 2, p b a, d b, w b, p b c, p c b` | 11 s | 360 MB |

A player who presses Ctrl-C during the wait ends the game, and loses the painting.

I saw it only with three dishes, and away from the recipe. No nudge took over 0.6 s in these:
- The clean dishes of commissions 1 to 159,488.
- Every point in the recipes of commissions 1 to 37,051.
- About 150,000 random openings of up to three moves, in commissions 1 to 1,410.
- About 110,000 random positions with two dishes.

### What I tried, and found right
- 995 positions against a new solver that tries every short way, with the nudge asked twice. All
  matched word for word, including the number to undo in the 748 that advise one. Of the 995, 575
  follow 30 to 120 pours back and forth, some of which leave a dish within a billionth of a shade
  that it doesn't match. Another 138 positions were too large for that solver.
- 17,730 random sittings that mix nudges, hints, undos, restarts, joined lines, refused lines, `next`
  and `play`, and finish paintings again and again. The "Try" line, the hint's length and its pointer
  to `nudge`, the final count of moves and the pupil's praise were always as NOTES.md says.
- None of the six hand-picked recipes can be beaten on moves with its own ink, by a search with no
  limit on the moves between strokes.
- At a real terminal: Ctrl-D on an empty line and after a move, Ctrl-C and an arrow key.
- The game's output piped back in, output that's full or closed, a line of 200 MB, a byte order
  mark, a no-break space, a NUL, and amounts of 2^63 - 1.
- All 15 cases in examples.jsonl and ticket.jsonl.
