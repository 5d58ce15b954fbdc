# Five Shades of Ink

A mixing puzzle for the terminal. A painter needs five exact grays, and the inkstick is nearly gone.
Move spoonfuls of black ink and clear water among a few small dishes, and paint each stroke when a
dish matches its shade. There's never enough ink to start each shade afresh, so one shade's
leftovers have to become the next one's start. When the picture is done, the game compares the ink
that you spent with its own recipe.

    stet build
    tmp/main       # begins with commission 1
    tmp/main 7     # or with any other

Commissions 1 to 6 each teach a trick, and every later number is invented from that number.

## Playing
Type `grind a, water a`, and you'll see:

      Dish A    [▓▓]   2 of 2, strength 1/2  <- ready for the pine
      Dish B    [   ]  0 of 3, empty
      To paint  pine 1/2, hill 1/4, peak 1/8, sun 1/16, mist 1/32
      Inkstick  1 of 2 spoonfuls left
      Pigment   1 ground = 1 in dishes + 0 on paper + 0 in the waste jar

| Type | To |
|-|-|
| `grind a 2`, `water a 2` | add black (strength 1) or water (strength 0) to a dish |
| `pour a b 2` | move spoonfuls from one dish to another |
| `paint a` | paint the shade that the dish matches, with one spoonful |
| `discard a 2` | tip spoonfuls into the waste jar |
| `undo`, `restart` | take back the last move, or all of them |
| `hint`, `recipe` | see the recipe a little at a time, or all at once |
| `next`, `play 7` | go to another commission |
| `look`, `help`, `quit` | see the commission again, list the commands, or leave |

With no number, a move takes one spoonful, but `discard` takes them all. Commas join moves.

## What's proved
For any dishes, shades and moves (src/studio.stet):
- All the pigment that was ground is in the dishes, on the paper or in the waste jar.
- A dish can paint a stroke if and only if it has exactly the shade of one that's still unpainted.
- Each spoonful that's moved carries an exactly equal share of its dish's pigment.
- No dish overflows, and no more ink is ground than was supplied.
- The studio refuses a move only if it breaks a rule, and a refused move changes nothing.

## What's checked as it runs
Each time that a commission is opened, its recipe is played through by the same rules as yours. One
that didn't fit the dishes and the ink, or left a stroke unpainted, would stop the program.

## What's only tested
- That a commission is found for each number, and that none can be done with less ink than its
  recipe's. The first thousand are played through, and some larger numbers are sampled.
- Reading commands, and all that's printed, including the fractions in their lowest terms.
- Lines of several moves, undo, hints, the dead-end warning and noticing that a picture is finished.
