$ tmp/main 1
FIVE SHADES OF INK
Mix five exact grays from black ink and clear water. The inkstick is nearly
gone, so let one shade's leftovers start the next. Type help for the moves.

Commission 1: Morning Mist

  Dish A    [  ]   0 of 2, empty
  Dish B    [   ]  0 of 3, empty
  To paint  pine 1/2, hill 1/4, peak 1/8, sun 1/16, mist 1/32
  Inkstick  2 of 2 spoonfuls left
  Pigment   0 ground = 0 in dishes + 0 on paper + 0 in the waste jar

> help
A dish's strength is the share of it that's black ink. Whatever meets in a dish
blends completely. Paint the five shades in any order, but match them exactly.

  grind A 2    grind 2 spoonfuls of black (strength 1) into dish A
  water A 2    add 2 spoonfuls of water (strength 0), which is free
  pour A B 2   move 2 spoonfuls from A to B
  paint A      paint the shade that A matches, which takes 1 spoonful
  discard A 2  tip 2 spoonfuls into the waste jar

With no number, a move takes 1 spoonful, but discard takes them all. You can
shorten moves to g, w, p (pour) and d, and chain them: g a, w a, paint a
A chain may begin with undo or restart, as in: undo 2, water A

  undo 2       take back the last 2 moves, or with no number the last one
  restart      begin this commission again
  nudge        say what to aim for from where you are, and if asked again, how
  hint         show the recipe's order, and then one more shade's moves each time
  recipe       show the whole recipe
  look         show the commission again
  next         go on to the next commission
  play 7       go to any commission (1 to 6 each teach a trick)
  quit         leave

> ?
A dish's strength is the share of it that's black ink. Whatever meets in a dish
blends completely. Paint the five shades in any order, but match them exactly.

  grind A 2    grind 2 spoonfuls of black (strength 1) into dish A
  water A 2    add 2 spoonfuls of water (strength 0), which is free
  pour A B 2   move 2 spoonfuls from A to B
  paint A      paint the shade that A matches, which takes 1 spoonful
  discard A 2  tip 2 spoonfuls into the waste jar

With no number, a move takes 1 spoonful, but discard takes them all. You can
shorten moves to g, w, p (pour) and d, and chain them: g a, w a, paint a
A chain may begin with undo or restart, as in: undo 2, water A

  undo 2       take back the last 2 moves, or with no number the last one
  restart      begin this commission again
  nudge        say what to aim for from where you are, and if asked again, how
  hint         show the recipe's order, and then one more shade's moves each time
  recipe       show the whole recipe
  look         show the commission again
  next         go on to the next commission
  play 7       go to any commission (1 to 6 each teach a trick)
  quit         leave

> g a, w a
  Dish A    [▓▓]   2 of 2, strength 1/2  <- ready for the pine
  Dish B    [   ]  0 of 3, empty
  To paint  pine 1/2, hill 1/4, peak 1/8, sun 1/16, mist 1/32
  Inkstick  1 of 2 spoonfuls left
  Pigment   1 ground = 1 in dishes + 0 on paper + 0 in the waste jar

>
Commission 1: Morning Mist

  Dish A    [▓▓]   2 of 2, strength 1/2  <- ready for the pine
  Dish B    [   ]  0 of 3, empty
  To paint  pine 1/2, hill 1/4, peak 1/8, sun 1/16, mist 1/32
  Inkstick  1 of 2 spoonfuls left
  Pigment   1 ground = 1 in dishes + 0 on paper + 0 in the waste jar

> L
Commission 1: Morning Mist

  Dish A    [▓▓]   2 of 2, strength 1/2  <- ready for the pine
  Dish B    [   ]  0 of 3, empty
  To paint  pine 1/2, hill 1/4, peak 1/8, sun 1/16, mist 1/32
  Inkstick  1 of 2 spoonfuls left
  Pigment   1 ground = 1 in dishes + 0 on paper + 0 in the waste jar

> quit
> paint a
