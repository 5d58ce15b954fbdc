$ tmp/main 10
FIVE SHADES OF INK
Mix five exact grays from black ink and clear water. The inkstick is nearly
gone, so let one shade's leftovers start the next. Type help for the moves.

Commission 10: Mountain Temple

  Dish A    [   ]   0 of 3, empty
  Dish B    [   ]   0 of 3, empty
  Dish C    [    ]  0 of 4, empty
  To paint  roofs 7/12, cliff 3/8, walls 1/4, peak 1/6, clouds 1/8
  Inkstick  3 of 3 spoonfuls left
  Pigment   0 ground = 0 in dishes + 0 on paper + 0 in the waste jar

> g a, w a 2
  Dish A    [▒▒▒]   3 of 3, strength 1/3
  Dish B    [   ]   0 of 3, empty
  Dish C    [    ]  0 of 4, empty
  To paint  roofs 7/12, cliff 3/8, walls 1/4, peak 1/6, clouds 1/8
  Inkstick  2 of 3 spoonfuls left
  Pigment   1 ground = 1 in dishes + 0 on paper + 0 in the waste jar

> nudge
Aim for the peak 1/6. You can finish in 12 moves.

> nudge
Aim for the peak 1/6. You can finish in 12 moves.
Try: pour A C 2, water A, paint A

> restart, g b, w b 2
You start again.

  Dish A    [   ]   0 of 3, empty
  Dish B    [▒▒▒]   3 of 3, strength 1/3
  Dish C    [    ]  0 of 4, empty
  To paint  roofs 7/12, cliff 3/8, walls 1/4, peak 1/6, clouds 1/8
  Inkstick  2 of 3 spoonfuls left
  Pigment   1 ground = 1 in dishes + 0 on paper + 0 in the waste jar

> nudge
Aim for the peak 1/6. You can finish in 12 moves.

> nudge
Aim for the peak 1/6. You can finish in 12 moves.
Try: pour B C 2, water B, paint B

> play 2
Commission 2: Night Fishing

  Dish A    [   ]   0 of 3, empty
  Dish B    [    ]  0 of 4, empty
  To paint  boat 3/4, sail 1/2, shore 1/4, moon 1/6, river 1/12
  Inkstick  3 of 3 spoonfuls left
  Pigment   0 ground = 0 in dishes + 0 on paper + 0 in the waste jar

> g a, w a, w b 2, p a b, p b a, p a b, p b a, p a b, p b a, p a b, p b a, p a b, p b a, p a b, p b a, p a b, p b a, p a b, p b a, p a b, p b a, p a b, p b a, p a b, p b a, p a b, p b a, p a b, p b a, p a b, p b a, p a b, p b a, p a b, p b a, p a b, p b a, p a b, p b a, p a b, p b a, p a b, p b a, p a b
  Dish A    [▒  ]   1 of 3, strength 1743392201/6973568802
  Dish B    [░░░ ]  3 of 4, strength 5230176601/20920706406
  To paint  boat 3/4, sail 1/2, shore 1/4, moon 1/6, river 1/12
  Inkstick  2 of 3 spoonfuls left
  Pigment   1 ground = 1 in dishes + 0 on paper + 0 in the waste jar

> paint b
You can't paint B: B is 5230176601/20920706406, which is 1/41841412812 too pale for the shore 1/4.

> nudge
Aim for the shore 1/4. You can finish in 11 moves.
That spends more ink than the recipe. To match it, type undo 44.

> nudge
Aim for the shore 1/4. You can finish in 11 moves.
Try: pour A B, paint B
That spends more ink than the recipe. To match it, type undo 44.

