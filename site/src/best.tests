// The height to beat, as the page tells it.
import test_tabs { BrowserTab, css, wait }
import ./helpers {
  are_apart, drop_cube, hold, is_on_screen, open_game, play, screen_sizes, wait_for_dawn,
  wait_for_verdict,
}
import ./plays { cubes_at }

with test_tabs

const upright = cubes_at([0, 1, -1, 0])

// The last of these brings them all down.
const doomed = cubes_at([4, 11, 13, 14])

fn open_with_best(best: Int) -> BrowserTab {
  tab = open_game()
  set_best(tab, best)
  tab.click("The Loaf best {best} mm")
  wait(200ms)
  tab
}

fn set_best(tab: BrowserTab, best: Int) {
  tab.store(:local, "records", "\{\"heights\":\{\"loaf\":{best}}}")
}

fn tag(tab: BrowserTab) -> Text { tab.texts(css(".best")).join("") }

// The height, and any words about a new best.
fn outcome(tab: BrowserTab) -> List<Text> {
  tab.texts(css(".report dl div:first-child dd, .new-best"))
}

test "a rock's first height is no new best, but is the next night's line" {
  set_time_limit(120s)
  tab = open_game()
  play(tab, doomed[..3])
  wait_for_dawn(tab)
  wait(1s)
  expect tag(tab) == ""
  wait_for_verdict(tab)
  expect outcome(tab) == ["60 mm"]
  tab.click("Another night")
  expect tag(tab) == "Best 60 mm: 4 more"
  tab.reload()
  expect tag(tab) == "Best 60 mm: 4 more"
  tab.click("The Bishop")
  expect tag(tab) == ""
}

test "the tag counts down to beaten, and the report says by how much" {
  set_time_limit(120s)
  tab = open_with_best(60)
  for i, ending in ["3 more", "2 more", "1 more", "beaten"] {
    play(tab, [upright[i]])
    expect tag(tab) == "Best 60 mm: {ending}"
  }

  wait_for_dawn(tab)
  wait(1s)
  expect tag(tab) == "Best 60 mm: beaten" and tab.is_visible("The Loaf best 80 mm")
  wait_for_verdict(tab)
  expect tag(tab) == "" and outcome(tab) == ["80 mm", "A new best, by 20 mm."]
  tab.click("Inquest")
  expect tag(tab) == ""
  tab.press("escape")
  expect tag(tab) == "" and outcome(tab) == ["80 mm", "A new best, by 20 mm."]
  tab.press_in("Another night", "enter")
  expect tag(tab) == "Best 80 mm: 5 more"
}

// Whether the stage has these words, the measurement, the picture and four buttons, all on screen.
fn shows_verdict(tab: BrowserTab, words: Str, width: Int, height: Int) -> Bool {
  parts = [css("canvas"), css(".caption"), css(".stage *", text: words), css(".choices button")]
  parts.all(part => is_on_screen(tab, part, width, height)) and tab.count(parts[3]) == 4
}

test "a new best is in view at the verdict, and again after an inquest" {
  set_time_limit(120s)
  tab = open_with_best(60)
  play(tab, upright)
  wait_for_verdict(tab)
  for (width, height) in [(390, 844), (320, 480), (576, 360), (1280, 720)] {
    tab.resize(width, height)
    expect shows_verdict(tab, "A new best, by 20 mm.", width, height)
    tab.press_in("Inquest", "enter")
    expect not tab.has_text(css(".stage"), "new best")
    tab.press("escape")
    expect shows_verdict(tab, "A new best, by 20 mm.", width, height)
  }
}

// These figures are as long as any.
test "the whole verdict is announced once, and can be read on a screen of any shape" {
  set_time_limit(180s)
  tab = open_with_best(20)
  play(tab, cubes_at(List.filled(20, 0)))
  wait_for_verdict(tab)
  words = "A new best, by 380 mm."
  expect outcome(tab) == ["400 mm", words]
  announced = tab.texts(css("[role=status], [role=alert], [aria-live]")).filter(it => it != "")
  expect announced == ["The inspector measures 400 mm, and says, “Adequate.” {words}"]

  for (width, height) in screen_sizes() {
    tab.resize(width, height)
    expect shows_verdict(tab, words, width, height)
    expect not tab.overflows_horizontally(css("html, .caption"))
    expect are_apart(tab, css(".gauges, canvas, .captions > :not(.sr-only), .choices"))
  }
}

test "matching the line isn't enough" {
  set_time_limit(120s)
  tab = open_with_best(60)
  play(tab, upright[..3])
  expect tag(tab) == "Best 60 mm: 1 more"
  wait_for_dawn(tab)
  while outcome(tab).is_empty() {
    expect tag(tab) == "Best 60 mm: 1 more"
    wait(100ms)
  }

  expect tag(tab) == "" and outcome(tab) == ["60 mm"]
  expect not tab.has_text(css("main"), "new best")
  expect tab.texts(css(".thought")) == ["“Adequate! Wait until Mother hears.”"]
}

test "a collapse that's seen starts the count again" {
  set_time_limit(120s)
  tab = open_with_best(60)
  play(tab, doomed[..3])
  (shuffle_ms, raise_ms) = doomed[3]
  hold(tab, "right", Duration.from_ms(shuffle_ms))
  hold(tab, "space", Duration.from_ms(raise_ms))
  tab.press("l")
  wait(3s)
  expect tag(tab) == "Best 60 mm: 4 more"
  drop_cube(tab)
  expect tag(tab) == "Best 60 mm: 3 more"
  wait_for_verdict(tab)
  expect outcome(tab) == ["20 mm"] and tab.is_visible("The Loaf best 60 mm")
}

test "a collapse that isn't seen leaves the tag beaten until dawn, and is no new best" {
  set_time_limit(120s)
  tab = open_with_best(60)
  play(tab, doomed)
  expect tab.texts(css(".caption"))[0].ends_with("a great many thuds.")
  expect tag(tab) == "Best 60 mm: beaten"
  wait_for_dawn(tab)
  expect tag(tab) == "Best 60 mm: 4 more"
  wait_for_verdict(tab)
  expect outcome(tab) == ["0 mm"] and tab.is_visible("The Loaf best 60 mm")
}

test "an abandoned pile doesn't move the line" {
  set_time_limit(120s)
  tab = open_with_best(60)
  play(tab, upright)
  expect tag(tab) == "Best 60 mm: beaten"
  tab.click("The Loaf best 60 mm")
  tab.click("Abandon")
  expect tag(tab) == "Best 60 mm: 4 more"
}

test "a best of 0 mm gives no line, and nothing to beat" {
  set_time_limit(180s)
  tab = open_game()
  hold(tab, "right", 100ms)
  wait_for_verdict(tab)
  tab.click("Another night")
  wait(200ms)
  expect tag(tab) == "" and tab.is_visible("The Loaf best 0 mm")
  play(tab, upright[..2])
  wait_for_verdict(tab)
  expect outcome(tab) == ["40 mm"]
}

test "a best that's set in another tab moves neither tonight's line nor what beats it" {
  set_time_limit(120s)
  tab = open_with_best(20)
  play(tab, upright[..1])
  set_best(tab, 100)
  play(tab, upright[1..3])
  expect tag(tab) == "Best 20 mm: beaten"
  wait_for_verdict(tab)
  expect outcome(tab) == ["60 mm", "A new best, by 40 mm."]
  expect tab.stored(:local, "records") == `{"heights":{"loaf":100}}`
  tab.click("Another night")
  expect tag(tab) == "Best 100 mm: 6 more"
}
