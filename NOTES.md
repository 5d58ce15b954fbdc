# Notes

## Open questions about the spec
None.

## Rules that must always hold
1. All the pigment that I've ground is in the dishes, on the paper or in the waste jar.
2. A stroke is painted only from exactly its shade. A near match never counts, and an exact one
   always does.
3. Mixtures blend completely: each spoonful that I take from a dish carries an equal share of its
   pigment, and nothing is ever rounded, however long I mix.
4. No dish holds more than it has room for, and I can't grind more ink than I was given.
5. If any part of a line is refused or misspelled, none of it is done, so it costs me nothing. If
   it begins with an undo that can't be done, the reply is what that undo would get alone. If it
   begins with an undo that could be, or with a restart, even when no move stands, I get the refusal
   or the advice on spelling, and then "Nothing was taken back." No other reply ends that way.
6. The table is always what my moves so far would leave, after undo and restart too. Neither of
   those ever counts as a move, for a later undo or in the final comparison.
7. Every commission has a recipe that fits its dishes and its ink.
8. A commission's number always gives the same puzzle, in later versions too.
9. I'm never told of a dead end while the painting can still be finished.
10. A nudge never overlooks a short way. If I keep doing what it says, from any position, every move
    is accepted and I finish the painting.
11. Asking for a nudge never changes my dishes, ink, strokes or moves.

## Other rules
### Lines
- Commands may be in either case, and a blank line is the same as `look`. The end of input quits.
- After a comma, anything that begins with the word `undo`, `u` or `restart` is a misspelled move.
- A line with several misspellings is told of the first.

### Painting
- Ink is spent in whole spoonfuls, water is free and never runs out, and the shades may be painted
  in any order.
- A finished painting takes no more moves until it's undone or restarted, which the same line may
  do.
- Play may go on after a warning of a dead end.

### Going back
- Undo takes back moves, not lines, and lists them in the order that they were made.
- The number after `undo` has to be one whole number from 1 up, in digits alone. It's refused if
  fewer moves than that stand.
- When an undo or restart goes on with moves, the reply is "You take back: ..." or "You start
  again.", a blank line, and the moves' reply.
- `restart`, `next`, `play` and `quit` drop the painting without asking, and can't be undone.
  Nothing is saved between runs.

### Hints and nudges
- Hints follow the recipe from clean dishes, not from the player's position. They cost nothing.
  While a move stands and the painting is unfinished, a hint ends by pointing to `nudge`.
- The rest of the recipe is a way to finish if the dishes, strokes and inkstick are all as at some
  point in it.
- Ways that tie on ink and moves go by the soonest first stroke, and then by the moves that come
  first alphabetically. A discard that empties its dish has no number.
- A nudge names the best way's first stroke and its length. Asked again, it adds a "Try" line with
  the moves up to that stroke, until a move, undo, restart, next or play takes effect. A restart
  takes effect even when no move stands.
- The undo that a nudge advises goes back to just after the latest stroke that has a way, or else to
  the start. If it's to match the recipe's ink, that has to be a way on the recipe's ink.
- In ordinary play, a nudge answers within two seconds, the first time that it's asked, with three
  dishes too. It never gives up on a search to be in time.

### Commissions
- An invented recipe may not use the fewest moves.
- Two numbers may have the same dishes and shades.
- If 1,000 drafts invent no puzzle for a number, it gets the hand-picked one with the same picture.
