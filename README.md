# Five Shades of Ink

A mixing puzzle for the terminal. A painter needs five exact grays, and the inkstick is nearly gone.
Move spoonfuls of black ink and clear water among a few small dishes, and paint each stroke when a
dish matches its shade. There's never enough ink to start each shade afresh, so one shade's
leftovers have to become the next one's start. When the picture is done, the game compares the ink
that you spent with its own recipe.

    stet build
    tmp/main       # begins with commission 1
    tmp/main 7     # or with any other

Commissions 1 to 6 each teach a trick, and every later number is invented from that number.

## Playing
Type `grind a, water a`, and you'll see:

      Dish A    [▓▓]   2 of 2, strength 1/2  <- ready for the pine
      Dish B    [   ]  0 of 3, empty
      To paint  pine 1/2, hill 1/4, peak 1/8, sun 1/16, mist 1/32
      Inkstick  1 of 2 spoonfuls left
      Pigment   1 ground = 1 in dishes + 0 on paper + 0 in the waste jar

| Type | To |
|-|-|
| `grind a 2`, `water a 2` | add black (strength 1) or water (strength 0) to a dish |
| `pour a b 2` | move spoonfuls from one dish to another |
| `paint a` | paint the shade that the dish matches, with one spoonful |
| `discard a 2` | tip spoonfuls into the waste jar |
| `undo`, `undo 3`, `restart` | take back the last move, the last three, or all of them |
| `undo 2, water a`, `restart, grind b` | take moves back and go on from there, in one line |
| `nudge` | hear what to aim for from where you are, and on asking again, the moves |
| `hint`, `recipe` | see the recipe a little at a time, or all at once |
| `next`, `play 7` | go to another commission |
| `look`, `help`, `quit` | see the commission again, list the commands, or leave |

With no number, a move takes one spoonful, but `discard` takes them all. Commas join moves, and
an `undo` or `restart` may come before the first of them.

A nudge looks at every way to finish that has at most three other moves before each stroke, and at
the rest of the recipe if your table matches some point in it. It chooses the least ink, and then
the fewest moves. If it finds no way, or none on the recipe's ink, it says how many moves to undo.
Once it has shown you moves, you earn no praise for beating the recipe on that commission, until you
open it again.

## What's proved
For any dishes, shades and moves (src/studio.stet):
- All the pigment that was ground is in the dishes, on the paper or in the waste jar, and none
  comes back out of the jar.
- A dish can paint a stroke if and only if it has exactly the shade of one that's still unpainted.
- Each spoonful that's moved carries an exactly equal share of its dish's pigment.
- No dish overflows, and no more ink is ground than was supplied.
- A move is refused only if it breaks a rule, and a refused move changes nothing.
- A picture counts as finished if and only if every stroke is painted.

For the numbers that you read (src/studio.stet, src/fraction.stet):
- A dish's strength is exactly its share of black, and it's the same fraction as a shade's if and
  only if the two match.
- Each entry of the pigment account is exact, none is negative, and they add up to the ink ground.
- Fractions add, subtract and compare exactly, are always in their lowest terms, and are written
  with the right digits. Putting each in its place on the screen is only tested.

For each line that you type, once it has been read as a command (src/game.stet):
- A line's moves are all made if the rules allow each in turn and none comes after the last stroke.
  Otherwise nothing changes, as with a misspelled line, `look`, `help` or `recipe`.
- Your dishes, ink and strokes are always just what your moves so far would leave, from clean dishes.
- `undo` takes back as many moves as you ask for, or none if you haven't made that many. `restart`
  takes back all of them.
- A line such as `undo 2, water a` or `restart, grind b` goes back, and then makes its moves from
  there. If either part can't be done, nothing changes. The undo or restart isn't kept as a move.
- If such a line's undo or restart could be done, but the rest is refused or misspelled, the reply
  ends with "Nothing was taken back."
- `nudge` and `hint` never change your dishes, ink, strokes or moves.
- `next` and `play` begin that number's commission afresh, and only `quit` leaves the game.

For advice and commissions (src/advice.stet, src/book.stet):
- A dead-end warning is never false: no moves, however many, could finish that painting.
- There's a warning to give whenever too little pigment is left, or the inkstick is gone and no dish
  is dark enough for some shade. Other dead ends get no warning. Its wording, and that the screen
  shows it just when there is one, are only tested.
- Opening a commission never runs forever.

These proofs say nothing about a crash, such as running out of memory, and they rely on the claims
of Stet's library of big integers.

## What's checked as it runs
Each time that a commission is opened, its recipe is played through by the same rules as yours, and
its ink is compared with the pigment that its strokes take (src/commission.stet). It's proved that
every commission in play has passed that check, and that passing it means this:
- The recipe fits the dishes and paints all five strokes.
- The inkstick makes one spoonful more than the recipe grinds, and at most four.
- The game would accept all of the recipe's moves from you, starting from clean dishes.
- No moves could finish the painting with less ink than the recipe's.

To invent a commission, the game tries up to 1,000 drafts, and drops any that fail. If all did, a
hand-picked commission would stand in. A hand-picked one that failed would stop the program, and all
six are tested.

The way to finish that a nudge chooses is played through by the same rules too, and one that failed
would stop the program (src/nudge.stet). It's proved that, with that check:
- The rules allow each move of that way, and its last move finishes the painting.
- A nudge counts its way as spending more ink than the recipe if and only if it does, with the ink
  that you've already ground.
- If a nudge advises an undo, you've made that many moves, and the painting can be finished from
  there. If it's to match the recipe's ink, it can be finished on that ink.

## What's only tested
- That a nudge misses no way, chooses the best one and goes back no further than it should, and that
  its reply words all this rightly. test/nudges.py compares replies with a plain model's, though
  only late in a painting, since the model is slow. From any point in one, src/search.tests checks
  that the search does at least as well as a short way that's drawn at random.
- That doing as the nudges say, one after another, finishes the painting. test/nudges.py does so
  from 750 positions.
- A nudge's speed (test/speed.py, test/speed_drawn.py). It should answer within two seconds, and
  usually takes a few hundredths of one. It's slowest with three dishes, when some are ready for a
  stroke and ink is short. The longest wait that's known is about two seconds (1.7 to 2.1, or 2.5 on
  a busy machine), in commission 19586, after these moves:

      g c, w c 3, p c a 3, w b, p a b 2, w a, p b c 3, p a b 2, w b, p c a 3, w c 3, d b 1, d c 1

  It turned up in a search for slow nudges, among some 36,000 positions, so there may be worse.
- When a nudge shows its "Try" line, and the praise that's withheld afterward.
- That a number keeps its puzzle: 16 are written out in src/book.tests, and test/puzzles.py has
  digests of the first 4,000 and of 1,000 very large ones.
- That inventing a commission doesn't crash or run out of drafts, for those numbers and some random
  ones.
- That a commission's five shades are different grays, with the darkest first.
- Reading commands and moves.
- All that's printed. test/screens.py plays 150 commissions at random, and compares the dishes, the
  account, the warnings, the near misses, the final comparison and the replies to lines such as
  `undo 2, water A` with a plain model's.
- Hints, and that each of the first thousand recipes can be typed back in as it's printed.
