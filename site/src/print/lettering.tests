import test_tabs { css }
import ../helpers { drop_cube, is_bare_paper, open_at, open_game }

with test_tabs

// A sign's square end is 30 mm from its middle, and a pointed one 42 mm. The point is tilted
// upward.
test "the noise's sign points the way that the cube erred, and only that way" {
  (shuffle, side, direction) = each((900ms, "left", -1.0), (1100ms, "right", 1.0))
  tab = open_game()
  drop_cube(tab, shuffle: shuffle)
  expect tab.texts(css(".caption")) == ["Cube 1: Scuff, a little to the {side}."]
  expect is_bare_paper(tab, direction * (52.0 + 35.5), 43.5)
  expect not is_bare_paper(tab, direction * (52.0 - 35.5), 36.5)
}

// Only a sign leaves twelve pixels of bare paper, one above another, this high in the sky.
test "on a phone, a sign that points right doesn't run off the picture" {
  tab = open_at(360, 640)
  drop_cube(tab, shuffle: 3s)
  drop_cube(tab, shuffle: 3s)
  drop_cube(tab, shuffle: 3s)
  expect tab.texts(css(".caption")) == ["Cube 3: Whiff, wide to the right. Then a thud."]

  sheet = tab.bounding_box(css("canvas"))
  edge = List.filled_by(40, i => {
    tab.color_at(css("canvas"), sheet.width - 2.0, sheet.height - 100.0 - F64(i))
  })

  for from in 0..28 { expect edge[from..from + 12].any(color => color.r <= 235) }
}

test "a dead centre's sign is over the pile, and points neither way" {
  tab = open_game()
  drop_cube(tab, shuffle: 1s)
  expect tab.texts(css(".caption")) == ["Cube 1: Clack, dead centre."]
  expect is_bare_paper(tab, 0.0, 118.5)
  expect not is_bare_paper(tab, -35.5, 110.0) and not is_bare_paper(tab, 35.5, 110.0)
}
