test "each part of each scene shows by itself, in a straight frame" {
  scene = each(Scene.all)
  part = each(0..5)
  rows = scene.draw(List.filled_by(5, at => at == part))
  expect rows.all(row => row.char_count() == 52)
  for at, mark in marks { expect rows.join("").contains(mark) == (at == part) }
}
