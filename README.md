# Five Shades of Ink

This is a mixing puzzle for the terminal, for anyone who likes to think in fractions. A painter
needs five exact grays, and the inkstick is nearly gone. You move spoonfuls of black ink and clear
water among a few small dishes, and paint each stroke when a dish matches its shade. There's never
enough ink to start each shade afresh, so one shade's leftovers have to become the next one's start.
When the picture is done, the game compares the ink that you spent with its own recipe.

## How to play
Build the game with `stet build`, and start it with `tmp/main`. Each puzzle is called a commission,
and you can choose one by its number, as in `tmp/main 7`. Commissions 1 to 6 each teach a trick, and
every later one is invented from its number.

A dish's strength is the share of it that's black ink, so one spoonful of ink and one of water make
1/2. Painting takes one spoonful, and watering the one that's left makes 1/4. That's the trick of
commission 1, which is played in full below. Type each line that's marked with `>`, without the
mark.

```text
$ tmp/main 1
FIVE SHADES OF INK
Mix five exact grays from black ink and clear water. The inkstick is nearly
gone, so let one shade's leftovers start the next. Type help for the moves.

Commission 1: Morning Mist

  Dish A    [  ]   0 of 2, empty
  Dish B    [   ]  0 of 3, empty
  To paint  pine 1/2, hill 1/4, peak 1/8, sun 1/16, mist 1/32
  Inkstick  2 of 2 spoonfuls left
  Pigment   0 ground = 0 in dishes + 0 on paper + 0 in the waste jar

> grind a, water a
  Dish A    [▓▓]   2 of 2, strength 1/2  <- ready for the pine
  Dish B    [   ]  0 of 3, empty
  To paint  pine 1/2, hill 1/4, peak 1/8, sun 1/16, mist 1/32
  Inkstick  1 of 2 spoonfuls left
  Pigment   1 ground = 1 in dishes + 0 on paper + 0 in the waste jar

> paint a
You paint the pine 1/2.

  ┌──────────────────────────────────────────────────┐
  │                                                  │
  │                                                  │
  │       ██                                         │
  │     ██████                                       │
  │       ██                                         │
  │    ████████                                      │
  │       ██                                         │
  │  ████████████                                    │
  │       ██                                         │
  │       ██                                         │
  │                                                  │
  └──────────────────────────────────────────────────┘

  Dish A    [▓ ]   1 of 2, strength 1/2
  Dish B    [   ]  0 of 3, empty
  To paint  hill 1/4, peak 1/8, sun 1/16, mist 1/32
  Inkstick  1 of 2 spoonfuls left
  Pigment   1 ground = 1/2 in dishes + 1/2 on paper + 0 in the waste jar

> water a
  Dish A    [▒▒]   2 of 2, strength 1/4  <- ready for the hill
  Dish B    [   ]  0 of 3, empty
  To paint  hill 1/4, peak 1/8, sun 1/16, mist 1/32
  Inkstick  1 of 2 spoonfuls left
  Pigment   1 ground = 1/2 in dishes + 1/2 on paper + 0 in the waste jar

> paint a, water a, paint a, water a, paint a, water a, paint a
You paint the hill 1/4.
You paint the peak 1/8.
You paint the sun 1/16.
You paint the mist 1/32.

  ┌──────────────────────────────────────────────────┐
  │                                      ░░░░░░      │
  │                         ▒▒          ░░░░░░░░     │
  │       ██              ▒▒▒▒▒▒         ░░░░░░      │
  │     ██████          ▒▒▒▒▒▒▒▒▒▒                   │
  │       ██           ▒▒▒▒▒▒▒▒▒▒▒▒▒    ▒▒           │
  │    ████████   ·············▒▒▒▒▒▒ ▒▒▒▒▒▒         │
  │       ██        ▒▒▒▒················▒▒▒▒▒        │
  │  ████████████ ▒▒▒▒▒▒▒▒▒▒▒▒▒▒▒▒▒················  │
  │       ██▓▓▓▓▓▓▓▓▓   ···········▒▒▒▒▒▒▒▒▒▒▒▒▒▒    │
  │   ▓▓▓▓██▓▓▓▓▓▓▓▓▓▓▓▓▓▓▓     ················     │
  │ ▓▓▓▓▓▓▓▓▓▓▓▓▓▓▓▓▓▓▓▓▓▓▓▓▓▓▓▓▓▓      ············ │
  └──────────────────────────────────────────────────┘

                        You  Recipe
  Ink ground              1       1
    on paper          31/32   31/32
    in dishes          1/32    1/32
    in the waste jar      0       0
  Moves                  11      11

You ground no more than the recipe. It can't be done with less.
Type next for another commission, recipe to compare, or restart.
```

| Type | To |
|-|-|
| `grind a 2`, `water a 2` | add black (strength 1) or water (strength 0) to a dish |
| `pour a b 2` | move spoonfuls from one dish to another |
| `paint a` | paint the shade that the dish matches, with one spoonful |
| `discard a 2` | tip spoonfuls into the waste jar |
| `undo`, `undo 3`, `restart` | take back the last move, the last three, or all of them |
| `undo 2, water a`, `restart, grind b` | take moves back and go on from there, in one line |
| `nudge` | hear what to aim for from where you are, and on asking again, the moves |
| `hint`, `recipe` | see the recipe a little at a time, or all at once |
| `next`, `play 7` | go to another commission |
| `look`, `help`, `quit` | see the commission again, list the commands, or leave |

With no number, a move takes one spoonful, but `discard` takes them all. Commas join moves, and the
only other command that can join them is an `undo` or `restart` before the first. Taking a move back
gives back any ink that it ground.

The game warns of a dead end when too little pigment is left, or when the inkstick is gone and no
dish is dark enough for some shade. It gives no other warning, so ask for a nudge if you're stuck.

A nudge looks at every short way to finish, which is one with at most three other moves before each
stroke, and at the rest of the recipe if your table matches some point in it. It chooses the least
ink, and then the fewest moves. If it finds no way, or none on the recipe's ink, it says how many
moves to undo. Once it has shown you moves, you earn no praise for beating the recipe's count of
moves until `next` or `play` opens a commission.

A nudge usually takes a few hundredths of a second. The longest wait that's known is about two
seconds (1.7 to 2.1, or 2.5 on a busy machine), in commission 19586, after these moves:

    g c, w c 3, p c a 3, w b, p a b 2, w a, p b c 3, p a b 2, w b, p c a 3, w c 3, d b 1, d c 1

That turned up in a search of some 36,000 positions, so there may be worse.

## What's proved
The compiler has proved the following for every input. The proofs don't rule out a crash, such as
running out of memory, and they rely on the claims of Stet's library of big integers.

- **The mixing is exact.** All the pigment that was ground is in the dishes, on the paper or in the
  waste jar, and each spoonful carries an equal share of its dish's. No dish overflows, and no more
  ink is ground than was supplied. A dish can paint just when it exactly matches an unpainted shade,
  and a move is refused only if it breaks a rule. Each dish's strength and each entry of the pigment
  account is worked out exactly, in its lowest terms, and written with the right digits.
- **A line does what it says, once it has been read.** It's done in full if the rules allow it, and
  otherwise not at all. Your table is always what your standing moves would leave. If an undo or
  restart is dropped because of the rest of its line, the reply says so. Hints and nudges never
  change your table, `next` and `play` begin afresh, and only `quit` ends the game.
- **A dead end is real.** When the game finds one, no moves could finish the painting, and it never
  misses either of the two kinds above.
- **Opening a commission never runs forever.**

Two more things are checked each time, by playing the moves through, and it's proved that nothing
reaches you without passing its check.

- **Every commission is fair.** Its recipe fits the dishes and paints all five strokes, and no moves
  could do so with less ink. The inkstick makes one spoonful more than that, and at most four. An
  invented draft that fails is dropped, and a hand-picked one would stop the program.
- **A nudge's way works.** It finishes the painting, and it counts as wasteful just when it takes
  more ink than the recipe. After an undo that a nudge advises, the painting can be finished, and on
  the recipe's ink if that was the aim. A way that failed would stop the program.

## What's only tested
- Reading what you type is only tested, and so are the wording and layout of the replies, the hints,
  and when a warning, a nudge's "Try" line or the praise is shown. Random play in 150 commissions is
  compared with a plain model, and the example above is run as it's written.
- It's only tested that a nudge misses no short way, chooses the best one and goes back no further
  than it should. Its replies are compared with a slow model's late in a painting, and its search
  has to match or beat ways that are drawn at random from any point in one.
- It's only tested that doing as the nudges say finishes the painting, from 750 positions, and that
  they answer in time, from about 1,500.
- It's only tested that a number keeps its puzzle and that inventing one doesn't crash, for the
  first 4,000 numbers and 1,000 very large ones. Fewer are tested for having five different shades,
  darkest first, and for needing far fewer than the 1,000 drafts that the inventor is allowed.

## Working on it
Run `stet test` as you work. Before you finish, run `stet prove --thorough` and
`stet test --thorough --scripts`. The scripts that time a nudge pass only with `--thorough`, since
the build is much slower without it.

The rules of mixing are in src/studio.stet, and a line is played in src/game.stet. The top of
src/nudge.stet explains the search, and src/limits.stet says what a new commission has to keep
within. NOTES.md has the rules that must always hold, and the finer points that this page leaves
out.
