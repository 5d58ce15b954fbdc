$ tmp/main 1
FIVE SHADES OF INK
Mix five exact grays from black ink and clear water. The inkstick is nearly
gone, so let one shade's leftovers start the next. Type help for the moves.

Commission 1: Morning Mist

  Dish A    [  ]   0 of 2, empty
  Dish B    [   ]  0 of 3, empty
  To paint  pine 1/2, hill 1/4, peak 1/8, sun 1/16, mist 1/32
  Inkstick  2 of 2 spoonfuls left
  Pigment   0 ground = 0 in dishes + 0 on paper + 0 in the waste jar

> g b, d b
  Dish A    [  ]   0 of 2, empty
  Dish B    [   ]  0 of 3, empty
  To paint  pine 1/2, hill 1/4, peak 1/8, sun 1/16, mist 1/32
  Inkstick  1 of 2 spoonfuls left
  Pigment   1 ground = 0 in dishes + 0 on paper + 1 in the waste jar

> g a, w a, paint a, w a, paint a, w a, paint a, w a, paint a
You paint the pine 1/2.
You paint the hill 1/4.
You paint the peak 1/8.
You paint the sun 1/16.

  ┌──────────────────────────────────────────────────┐
  │                                      ░░░░░░      │
  │                         ▒▒          ░░░░░░░░     │
  │       ██              ▒▒▒▒▒▒         ░░░░░░      │
  │     ██████          ▒▒▒▒▒▒▒▒▒▒                   │
  │       ██           ▒▒▒▒▒▒▒▒▒▒▒▒▒    ▒▒           │
  │    ████████                ▒▒▒▒▒▒ ▒▒▒▒▒▒         │
  │       ██        ▒▒▒▒                ▒▒▒▒▒        │
  │  ████████████ ▒▒▒▒▒▒▒▒▒▒▒▒▒▒▒▒▒                  │
  │       ██▓▓▓▓▓▓▓▓▓              ▒▒▒▒▒▒▒▒▒▒▒▒▒▒    │
  │   ▓▓▓▓██▓▓▓▓▓▓▓▓▓▓▓▓▓▓▓                          │
  │ ▓▓▓▓▓▓▓▓▓▓▓▓▓▓▓▓▓▓▓▓▓▓▓▓▓▓▓▓▓▓                   │
  └──────────────────────────────────────────────────┘

  Dish A    [░ ]   1 of 2, strength 1/16
  Dish B    [   ]  0 of 3, empty
  To paint  mist 1/32
  Inkstick  0 of 2 spoonfuls left
  Pigment   2 ground = 1/16 in dishes + 15/16 on paper + 1 in the waste jar

> w a, paint a, w b
You can't water B: the painting is finished.
That was move 3 of 3 on the line, so none of them was made.

> w a, paint a
You paint the mist 1/32.

  ┌──────────────────────────────────────────────────┐
  │                                      ░░░░░░      │
  │                         ▒▒          ░░░░░░░░     │
  │       ██              ▒▒▒▒▒▒         ░░░░░░      │
  │     ██████          ▒▒▒▒▒▒▒▒▒▒                   │
  │       ██           ▒▒▒▒▒▒▒▒▒▒▒▒▒    ▒▒           │
  │    ████████   ·············▒▒▒▒▒▒ ▒▒▒▒▒▒         │
  │       ██        ▒▒▒▒················▒▒▒▒▒        │
  │  ████████████ ▒▒▒▒▒▒▒▒▒▒▒▒▒▒▒▒▒················  │
  │       ██▓▓▓▓▓▓▓▓▓   ···········▒▒▒▒▒▒▒▒▒▒▒▒▒▒    │
  │   ▓▓▓▓██▓▓▓▓▓▓▓▓▓▓▓▓▓▓▓     ················     │
  │ ▓▓▓▓▓▓▓▓▓▓▓▓▓▓▓▓▓▓▓▓▓▓▓▓▓▓▓▓▓▓      ············ │
  └──────────────────────────────────────────────────┘

                        You  Recipe
  Ink ground              2       1
    on paper          31/32   31/32
    in dishes          1/32    1/32
    in the waste jar      1       0
  Moves                  13      11

You ground 1 spoonful more than the recipe. Could the leftovers have gone further?
Type next for another commission, recipe to compare, or restart.

> w b
You can't water B: the painting is finished.

> q
