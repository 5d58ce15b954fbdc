import ./notation { parse_moves }

test "a recipe has to fit the dishes and the ink, and paint every stroke" {
  brief = Brief {
    capacities: [2],
    shades: [Shade { ink: 1, parts: 2 }, Shade { ink: 1, parts: 4 }],
    ink: 1,
  }

  expect completes(brief, parse_moves("g a, w a, paint a, w a, paint a"))
  expect not completes(brief, [])
  expect not completes(brief, parse_moves("g a, w a, paint a"))
  expect not completes(brief, parse_moves("g a, w a, paint a, w a, paint a, w a 2"))
  expect not completes(brief, parse_moves("g a, d a, g a, w a, paint a, w a, paint a"))
}
