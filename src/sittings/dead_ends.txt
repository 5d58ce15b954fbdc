$ tmp/main 1
FIVE SHADES OF INK
Mix five exact grays from black ink and clear water. The inkstick is nearly
gone, so let one shade's leftovers start the next. Type help for the moves.

Commission 1: Morning Mist

  Dish A    [  ]   0 of 2, empty
  Dish B    [   ]  0 of 3, empty
  To paint  pine 1/2, hill 1/4, peak 1/8, sun 1/16, mist 1/32
  Inkstick  2 of 2 spoonfuls left
  Pigment   0 ground = 0 in dishes + 0 on paper + 0 in the waste jar

> g b 2, w b, d b 2
  Dish A    [  ]   0 of 2, empty
  Dish B    [▓  ]  1 of 3, strength 2/3
  To paint  pine 1/2, hill 1/4, peak 1/8, sun 1/16, mist 1/32
  Inkstick  0 of 2 spoonfuls left
  Pigment   2 ground = 2/3 in dishes + 0 on paper + 4/3 in the waste jar

Dead end: the remaining shades need 31/32 of pigment, and only 2/3 is left.
Type undo or restart.

> w b
  Dish A    [  ]   0 of 2, empty
  Dish B    [▒▒ ]  2 of 3, strength 1/3
  To paint  pine 1/2, hill 1/4, peak 1/8, sun 1/16, mist 1/32
  Inkstick  0 of 2 spoonfuls left
  Pigment   2 ground = 2/3 in dishes + 0 on paper + 4/3 in the waste jar

Dead end: the inkstick is gone, and no dish is dark enough for the pine 1/2.
Type undo or restart.

> restart, g a, w a, g b, w b 2, d a 1, p b a
You start again.

  Dish A    [▒▒]   2 of 2, strength 5/12
  Dish B    [▒▒ ]  2 of 3, strength 1/3
  To paint  pine 1/2, hill 1/4, peak 1/8, sun 1/16, mist 1/32
  Inkstick  0 of 2 spoonfuls left
  Pigment   2 ground = 3/2 in dishes + 0 on paper + 1/2 in the waste jar

Dead end: the inkstick is gone, and no dish is dark enough for the pine 1/2.
Type undo or restart.

> undo
You take back: pour B A

  Dish A    [▓ ]   1 of 2, strength 1/2  <- ready for the pine
  Dish B    [▒▒▒]  3 of 3, strength 1/3
  To paint  pine 1/2, hill 1/4, peak 1/8, sun 1/16, mist 1/32
  Inkstick  0 of 2 spoonfuls left
  Pigment   2 ground = 3/2 in dishes + 0 on paper + 1/2 in the waste jar

