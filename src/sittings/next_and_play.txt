$ tmp/main 6
FIVE SHADES OF INK
Mix five exact grays from black ink and clear water. The inkstick is nearly
gone, so let one shade's leftovers start the next. Type help for the moves.

Commission 6: The Patient Heron

  Dish A    [   ]   0 of 3, empty
  Dish B    [    ]  0 of 4, empty
  To paint  heron 7/12, reeds 1/2, fish 1/3, sun 1/4, pond 1/8
  Inkstick  3 of 3 spoonfuls left
  Pigment   0 ground = 0 in dishes + 0 on paper + 0 in the waste jar

> recipe
From clean dishes, the recipe goes like this:

  heron 7/12  grind A, water A, pour A B, water A, pour A B, grind B, paint B
  reeds 1/2   pour B A, pour A B, paint B
  sun 1/4     water B, paint B
  fish 1/3    pour A B, water A, paint B
  pond 1/8    water B, pour B A, pour A B, paint B

> g a
  Dish A    [█  ]   1 of 3, strength 1
  Dish B    [    ]  0 of 4, empty
  To paint  heron 7/12, reeds 1/2, fish 1/3, sun 1/4, pond 1/8
  Inkstick  2 of 3 spoonfuls left
  Pigment   1 ground = 1 in dishes + 0 on paper + 0 in the waste jar

> n
Commission 7: Morning Mist

  Dish A    [  ]     0 of 2, empty
  Dish B    [   ]    0 of 3, empty
  Dish C    [     ]  0 of 5, empty
  To paint  pine 1/2, hill 1/5, peak 3/20, sun 2/15, mist 1/10
  Inkstick  3 of 3 spoonfuls left
  Pigment   0 ground = 0 in dishes + 0 on paper + 0 in the waste jar

> recipe
From clean dishes, the recipe goes like this:

  hill 1/5   grind C, water A, water B 3, water C 4, paint C
  mist 1/10  pour C A, paint A
  peak 3/20  pour C A, paint A
  sun 2/15   pour B C, paint C
  pine 1/2   pour B A, grind B, paint B

> undo
There's no move to take back.

> play
Choose a commission from 1 to 9223372036854775807, as in: play 7

> play 0
Choose a commission from 1 to 9223372036854775807, as in: play 7

> play 1 2
Choose a commission from 1 to 9223372036854775807, as in: play 7

> play 9223372036854775807
Commission 9223372036854775807: Morning Mist

  Dish A    [   ]   0 of 3, empty
  Dish B    [    ]  0 of 4, empty
  To paint  pine 3/4, hill 1/2, peak 3/16, sun 1/8, mist 1/12
  Inkstick  3 of 3 spoonfuls left
  Pigment   0 ground = 0 in dishes + 0 on paper + 0 in the waste jar

> next
Choose a commission from 1 to 9223372036854775807, as in: play 7

> exit
> look
