import ./notation { parse_moves }

test "a recipe has to fit the dishes and the ink, and paint every stroke" {
  brief = Brief {
    capacities: [2],
    shades: [Shade { ink: 1, parts: 2 }, Shade { ink: 1, parts: 4 }],
    ink: 1,
  }

  expect completes(brief, parse_moves("g a, w a, paint a, w a, paint a"))
  expect not completes(brief, [])
  expect not completes(brief, parse_moves("g a, w a, paint a"))
  expect not completes(brief, parse_moves("g a, w a, paint a, w a, paint a, w a 2"))
  expect not completes(brief, parse_moves("g a, d a, g a, w a, paint a, w a, paint a"))
}

fn halves(capacities: [Spoons], recipe: Str) -> Commission? {
  shades = List.filled_by(5, at => Shade { ink: 1, parts: 2 << at })
  Commission.of(:mist, capacities, shades, parse_moves(recipe))
}

test "a commission needs a recipe that finishes it, and that wastes no spoonful of ink" {
  recipe = "g a" + ", w a, paint a".repeat(5)
  expect halves([2], recipe)?.brief.ink == 2
  expect halves([1], recipe) is none
  expect halves([2], "g a" + ", w a, paint a".repeat(4)) is none
  expect halves([2], "g a, d a, " + recipe) is none
}

test "a recipe can't go on after its last stroke, since a player can't" {
  recipe = "g a" + ", w a, paint a".repeat(5)
  expect halves([2, 3], "{recipe}, {each("w a", "p a b", "d a")}") is none
}

test "a commission never has more than four spoonfuls of ink" {
  shades = List.filled(5, Shade { ink: each(3, 4), parts: 5 })
  ink = shades[0].ink
  recipe = parse_moves("g a {ink}, w a {5 - ink}" + ", paint a".repeat(5))
  expect Commission.of(:mist, [5], shades, recipe)?.brief.ink == if ink == 3 { 4 } else { none }
}
