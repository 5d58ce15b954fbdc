# Notes

## Open questions about the spec
- The spec doesn't say how ink is measured. Here one grind makes one spoonful of pure black, and
  one stroke takes one spoonful, so ink is spent in whole spoonfuls.
- It doesn't say whether the shades have an order. Here they may be painted in any order.
- Should every number be a new puzzle? Of the first 1,000, 142 repeat an earlier one's dishes and
  shades, beginning with 101, which repeats 21. Changing that would break rule 8.
- Should every dead end get a warning? In commission 2, `g a, d a, g b, w b 3, d b 1, w b, g a`
  can't be finished and gets none, since one black spoonful can't darken three shades enough.
- Should the recipe take the fewest moves, as well as the least ink? Commissions 1 to 6 do, but 37
  of the next 100 can be done in one to three fewer, and the game praises a player who does so.
- Should leaving a half-done painting be asked about, or be undoable? Here it's neither.

## Rules that must always hold
1. All the pigment that I've ground is in the dishes, on the paper or in the waste jar.
2. A stroke is painted only from exactly its shade. A near match never counts, and an exact one
   always does.
3. Mixtures blend completely: each spoonful that I take from a dish carries an equal share of its
   pigment, and nothing is ever rounded, however long I mix.
4. No dish holds more than it has room for, and I can't grind more ink than I was given.
5. A move or a line that's refused costs me nothing, and the table is always what my moves so far
   would leave, after undo and restart too.
6. Every commission has a recipe that fits its dishes and its ink.
7. I'm never told of a dead end while the painting can still be finished.
8. A commission's number always gives the same puzzle, in later versions too.

## Other rules
- The inkstick makes one spoonful more than the recipe needs, and never more than four.
- A recipe uses the least ink that's possible, but an invented one may not use the fewest moves.
- Water is free and never runs out.
- If any move on a line is refused or misspelled, none of that line's moves is made. Undo takes
  back one move, not one line, and gives back any ink that it ground.
- A finished painting takes no more moves, though it can be undone or restarted.
- `restart`, `next`, `play` and `quit` drop the painting without asking, and can't be undone.
- The game warns of a dead end when too little pigment is left, or when the inkstick is gone and no
  dish is dark enough. It doesn't notice other dead ends, and play may go on after a warning.
- Hints follow the recipe from clean dishes, not from the player's position. They cost nothing.
- Two numbers may have the same dishes and shades.
- If 1,000 tries invent no puzzle for a number, it gets the hand-picked one with the same picture.
- Nothing is saved between runs.
- Commands may be in either case, and a blank line is the same as `look`. The end of input quits.
