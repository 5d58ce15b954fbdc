$ tmp/main 1
FIVE SHADES OF INK
Mix five exact grays from black ink and clear water. The inkstick is nearly
gone, so let one shade's leftovers start the next. Type help for the moves.

Commission 1: Morning Mist

  Dish A    [  ]   0 of 2, empty
  Dish B    [   ]  0 of 3, empty
  To paint  pine 1/2, hill 1/4, peak 1/8, sun 1/16, mist 1/32
  Inkstick  2 of 2 spoonfuls left
  Pigment   0 ground = 0 in dishes + 0 on paper + 0 in the waste jar

> w c
You can't water C: there's no dish C.

> p a a
You can't pour A A: a dish can't be poured into itself.

> paint a
You can't paint A: A is empty.

> w a 3
You can't water A 3: A has room for only 2 spoonfuls.

> g b 3
You can't grind B 3: the inkstick will make only 2 spoonfuls more.

> g a, g b, w b 2
  Dish A    [█ ]   1 of 2, strength 1
  Dish B    [▒▒▒]  3 of 3, strength 1/3
  To paint  pine 1/2, hill 1/4, peak 1/8, sun 1/16, mist 1/32
  Inkstick  0 of 2 spoonfuls left
  Pigment   2 ground = 2 in dishes + 0 on paper + 0 in the waste jar

> g a
You can't grind A: the inkstick is gone.

> w b
You can't water B: B is full.

> d a 2
You can't discard A 2: A has only 1 spoonful.

> paint b
You can't paint B: B is 1/3, which is 1/12 too dark for the hill 1/4.

> d a, p b a, w a
  Dish A    [░░]   2 of 2, strength 1/6
  Dish B    [▒▒ ]  2 of 3, strength 1/3
  To paint  pine 1/2, hill 1/4, peak 1/8, sun 1/16, mist 1/32
  Inkstick  0 of 2 spoonfuls left
  Pigment   2 ground = 1 in dishes + 0 on paper + 1 in the waste jar

Dead end: the inkstick is gone, and no dish is dark enough for the pine 1/2.
Type undo or restart.

> w b, paint b
You can't paint B: B is 2/9, which is 1/36 too pale for the hill 1/4.
That was move 2 of 2 on the line, so none of them was made.

> paint a
You can't paint A: A is 1/6, which is 1/24 too dark for the peak 1/8.

