$ tmp/main 2
FIVE SHADES OF INK
Mix five exact grays from black ink and clear water. The inkstick is nearly
gone, so let one shade's leftovers start the next. Type help for the moves.

Commission 2: Night Fishing

  Dish A    [   ]   0 of 3, empty
  Dish B    [    ]  0 of 4, empty
  To paint  boat 3/4, sail 1/2, shore 1/4, moon 1/6, river 1/12
  Inkstick  3 of 3 spoonfuls left
  Pigment   0 ground = 0 in dishes + 0 on paper + 0 in the waste jar

> grind
Name a dish, and perhaps how many spoonfuls, as in: grind A 2

> water a 1 2
Name a dish, and perhaps how many spoonfuls, as in: water A 2

> pour a
Name two dishes, and perhaps how many spoonfuls, as in: pour A B 2

> paint a 2
Name just the dish to paint from, as in: paint A

> discard
Name a dish, and perhaps how many spoonfuls, as in: discard A 1

> g 1
Name a dish by its letter, as in: water A

> w a 0
An amount is a few whole spoonfuls, as in: water A 2

> w a 1/2
An amount is a few whole spoonfuls, as in: water A 2

> g a,
Put a move on each side of a comma, as in: grind A, water A

> look, g a
I don't know that command. Type help to see them all.

> G A,	W  a 2
  Dish A    [▒▒▒]   3 of 3, strength 1/3
  Dish B    [    ]  0 of 4, empty
  To paint  boat 3/4, sail 1/2, shore 1/4, moon 1/6, river 1/12
  Inkstick  2 of 3 spoonfuls left
  Pigment   1 ground = 1 in dishes + 0 on paper + 0 in the waste jar

