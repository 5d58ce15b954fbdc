import ./notation { parse_moves, write_moves }

test "a recipe loses its idle moves, and repeated ones are joined" {
  brief = Brief { capacities: [3, 4], shades: [Shade { ink: 1, parts: 3 }], ink: 2 }
  expect write_moves(shortened(brief, parse_moves("w b, g a, w a, g b, w a, paint a")))
    == "grind A, water A 2, paint A"
}

test "invented commissions differ from one another" {
  expect Set.of(List.filled_by(20, seed => invent(seed, :mist).brief.shades)).size >= 18
}
