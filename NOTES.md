# Notes

## Open questions about the spec
None.

## Rules that must always hold
1. All the pigment that I've ground is in the dishes, on the paper or in the waste jar.
2. A stroke is painted only from exactly its shade. A near match never counts, and an exact one
   always does.
3. Mixtures blend completely: each spoonful that I take from a dish carries an equal share of its
   pigment, and nothing is ever rounded, however long I mix.
4. No dish holds more than it has room for, and I can't grind more ink than I was given.
5. A move or a line that's refused or misspelled costs me nothing. If that's why its undo or restart
   wasn't done, I'm told so. The table is always what my moves so far would leave, after undo and
   restart too.
6. Every commission has a recipe that fits its dishes and its ink.
7. I'm never told of a dead end while the painting can still be finished.
8. A commission's number always gives the same puzzle, in later versions too.
9. A nudge never overlooks a short way. If I keep doing what it says, from any position, every move
   is accepted and I finish the painting.
10. Asking for a nudge never changes my dishes, ink, strokes or moves.
11. An undo or restart never counts as a move, for a later undo or in the final comparison.
12. Alone on its line, an undo or a restart gives its full answer, with the table, and never the
    short one that it gives before a comma.

## Other rules
- Ink is spent in whole spoonfuls, and the shades may be painted in any order.
- The inkstick makes one spoonful more than the recipe needs, and never more than four.
- A recipe uses the least ink that's possible, but an invented one may not use the fewest moves.
- Water is free and never runs out.
- If any move on a line is refused or misspelled, none of that line's moves is made. Undo takes
  back moves, not lines, and gives back any ink that they ground.
- `undo N` does what N undos would, and lists the moves in the order that they were made. It changes
  nothing if fewer than N stand, or if N isn't one whole number from 1 up, in digits alone.
- A line may begin with `undo`, `undo N` or `restart`, and go on with a comma and moves, which are
  made from there, on a finished painting too. The reply is "You take back: ..." or "You start
  again.", a blank line, and the moves' reply. No other command joins with a comma.
- If that undo can't be done, the reply is what it would say alone, whatever follows the comma.
  Otherwise any misspelling after the comma gets its advice, or a refused move its refusal, and then
  "Nothing was taken back.", even for a restart when no move stands. In each case the line changes
  nothing. No other line's reply ends that way.
- After a comma, anything that begins with the word `undo`, `u` or `restart` is a misspelled move.
  A line with several misspellings is told of the first.
- A finished painting takes no more moves, though it can be undone or restarted.
- `restart`, `next`, `play` and `quit` drop the painting without asking, and can't be undone.
- The game warns of a dead end when too little pigment is left, or when the inkstick is gone and no
  dish is dark enough. It doesn't notice other dead ends, and play may go on after a warning.
- Hints follow the recipe from clean dishes, not from the player's position. They cost nothing.
  While a move stands and the painting is unfinished, a hint ends by pointing to `nudge`.
- A nudge knows two kinds of way to finish: a short way, with at most three other moves before each
  stroke, and the rest of the recipe, if the dishes, strokes and inkstick are as at some point in it.
- The best way grinds the least ink. Ties go to the fewest moves, then the soonest first stroke, then
  the moves that come first alphabetically. A discard that empties its dish has no number.
- A nudge names the best way's first stroke and its length. Asked again, it adds a "Try" line with
  the moves up to that stroke, until a move, undo, restart, next or play takes effect. A restart
  takes effect even when no move stands.
- If there's no way, a nudge says how many moves to undo to be just after the latest stroke that has
  one, or else at the start. If the best way takes more ink than the recipe, it does the same for a
  way on the recipe's ink. Finding no way isn't a dead end, and brings no warning.
- In ordinary play, a nudge answers within two seconds, the first time that it's asked, with three
  dishes too. It never gives up on a search to be in time.
- After a "Try" line, beating the recipe's moves earns no praise, until `next` or `play` opens a
  commission. Undo and restart don't bring the praise back.
- Two numbers may have the same dishes and shades.
- If 1,000 tries invent no puzzle for a number, it gets the hand-picked one with the same picture.
- Nothing is saved between runs.
- Commands may be in either case, and a blank line is the same as `look`. The end of input quits.
