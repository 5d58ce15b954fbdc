import ./notation { parse_moves, write_moves }

test "a recipe loses its idle moves, its repeats and its detours" {
  brief = Brief { capacities: [3, 4], shades: [Shade { ink: 1, parts: 3 }], ink: 2 }
  expect write_moves(shortened(brief, parse_moves("w b, g a, w a, g b, w a, paint a")))
    == "grind A, water A 2, paint A"
  expect write_moves(shortened(brief, parse_moves("w a 2, g b, p b a, paint a")))
    == "water A 2, grind A, paint A"
}

test "invented commissions differ from one another" {
  found = List.filled_by(20, seed => invent(seed, :mist, 1000) else panic("nothing was invented"))
  expect Set.of(found.map(commission => commission.brief.shades)).size == 20
}
