import test_tabs { becomes_true, css, wait }
import ./helpers {
  cube_at, drop_cube, hold, is_free_of_blue, miss, open_at, open_game, play, wait_for_verdict,
}
import ./plays { cubes_at }

with test_tabs

test "at dawn the blue pile returns, and is measured and found adequate" {
  set_time_limit(120s)
  tab = open_game()
  drop_cube(tab, shuffle: 1s)
  drop_cube(tab, shuffle: 2s)
  drop_cube(tab, shuffle: 2s)
  wait_for_verdict(tab)
  expect tab.texts(css(".clock b")) == ["5:00 am"]
  expect tab.texts(css(".caption")) == ["The inspector measures 20 mm, and says, “Adequate.”"]
  expect tab.texts(css(".report dl div"))
    == ["Height 20 mm", "Cubes claimed 3", "Cubes standing 1", "Cubes elsewhere 2", "Looks taken 0"]
  expect tab.texts(css(".remark")) == ["More of a patio, really."]
  expect cube_at(tab, 0.0, 44.0, span: 472.0) == :both
  expect cube_at(tab, 0.0, 84.0, span: 472.0) == :pink

  // The tape and its label stop at the top of the real pile, and not of the pink one.
  expect is_free_of_blue(tab, 62.0, 46.5, span: 472.0)
    and is_free_of_blue(tab, 16.0, 80.0, span: 472.0)

  tab.press("space")
  expect tab.texts(css(".clock b")) == ["9:00 pm"] and tab.count(css(".report")) == 0
  expect tab.texts(css(".believed")) == ["Believed: 0 cubes"]
}

test "the report has a remark for even the smallest night's work" {
  set_time_limit(180s)
  nights: List<(List<Int>, Int, Text)> = [
    ([], 0, "The rock has been left in excellent condition."),
    ([], 1, "The ground has been thoroughly covered."),
    ([0], 0, "A pile, in the legal sense."),
    ([0, 1], 0, "Would be noticed by a short passer-by."),
  ]

  (places, misses, remark) = each(nights)
  tab = open_at(1280, 720)
  play(tab, cubes_at(places))
  miss(tab, misses)
  hold(tab, "left", 100ms)
  wait_for_verdict(tab)
  expect tab.texts(css(".remark")) == [remark]
}

// The first round takes 8.5 of the night's 96 seconds, and the others 6.3. The last comes too late.
test "a night can be spent entirely on looking" {
  set_time_limit(120s)
  tab = open_game()
  tab.set_frame_rate(4)
  for _ in 0..16 {
    hold(tab, "left", 2500ms)
    tab.press("l")
  }

  wait(4s)
  expect tab.texts(css(".report dd")) == ["0 mm", "0", "0", "0", "15"]
}

test "what's held through dawn neither skips the verdict nor starts the next night" {
  set_time_limit(120s)
  tab = open_game()
  tab.key_down("space")
  tab.hover("Backward")
  tab.pointer_down()
  wait_for_verdict(tab)
  tab.key_repeat("space")
  tab.key_up("space")
  tab.pointer_up()
  expect tab.texts(css(".report dd")) == ["0 mm", "0", "0", "0", "0"]

  tab.click("Keep the print")
  expect becomes_true(5s, () => tab.downloads().size == 1)
  expect tab.downloads()[0].name == "adequate.png"
    and tab.downloads()[0].body[1..].starts_with("PNG")

  tab.click("Another night")
  wait(1s)
  expect tab.name_of(css("canvas")) == "The wombat faces The Loaf, and sees 0 cubes."
}
