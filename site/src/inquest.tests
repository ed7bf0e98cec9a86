import test_tabs { BrowserTab, becomes_true, css, wait }
import ./helpers {
  SilentSpeaker, are_apart, hold, is_on_screen, miss, miss_and_look_at_once, open_at, open_game,
  play, screen_sizes, wait_for_verdict,
}
import ./plays { cubes_at }
import ./speaker { Speaker }

with test_tabs

// The counts believed and standing, the time, and the words.
fn page(tab: BrowserTab) -> Text {
  tab.texts(css(".gauges b, .caption, .findings > *")).join(" | ")
}

fn open_at_dawn(tab: BrowserTab) {
  wait_for_verdict(tab)
  tab.click("Inquest")
}

fn read_to_the_end(tab: BrowserTab) -> List<Text> {
  var pages: List<Text> = [page(tab)]
  while tab.attribute("Next", "aria-disabled") != "true" {
    tab.click("Next")
    pages.push(page(tab))
  }

  pages
}

test "the inquest shows how a Click brought down four cubes" {
  set_time_limit(120s)
  tab = open_at(1280, 720)
  play(tab, cubes_at([4, 11, 13, 14]))
  expect not tab.is_visible("Inquest")
  open_at_dawn(tab)
  expect read_to_the_end(tab) == [
    "1 cube | 1 cube | 9:10 pm | Cube 1: Scuff, a little to the right."
      + " | Page 1 of 4 | 4 mm right | 6.0 mm to spare",
    "2 cubes | 2 cubes | 9:20 pm | Cube 2: Scrape, well to the right."
      + " | Page 2 of 4 | 7 mm right | 2.5 mm to spare",
    "3 cubes | 3 cubes | 9:40 pm | Cube 3: Click, a whisker to the right."
      + " | Page 3 of 4 | 2 mm right | 0.7 mm to spare",
    "4 cubes | 0 cubes | 10:00 pm | Cube 4: Click, a whisker to the right. Then a great many thuds."
      + " | Page 4 of 4 | 1 mm right | Lost 4, to the right",
  ]

  expect tab.texts(css(".gauges p")) == ["Believed: 4 cubes", "Standing: 0 cubes"]
  expect tab.name_of(css("canvas")) == "The Loaf, with 0 standing and 4 believed."
  tab.press("left")
  expect tab.name_of(css("canvas")) == "The Loaf, with 3 standing and 3 believed."
  tab.press("right")
  tab.double_click("Previous")
  expect tab.is_visible("Page 2 of 4")
  for _ in 0..3 { tab.press("left") }
  expect tab.is_visible("Page 1 of 4") and tab.attribute("Previous", "aria-disabled") == "true"
}

test "Worst moment goes to the first of two equal collapses" {
  set_time_limit(120s)
  tab = open_game()
  play(tab, cubes_at([0, -6, -14, 6, 14]))
  open_at_dawn(tab)
  expect page(tab).ends_with("Page 1 of 5 | 0 mm | 10.0 mm to spare")
  tab.click("Worst moment")
  expect page(tab)
    == "3 cubes | 1 cube | 9:30 pm | Cube 3: Scrape, well to the left. Then two thuds."
      + " | Page 3 of 5 | 8 mm left | Lost 2, to the left"
  tab.press("right")
  expect page(tab).ends_with("Page 4 of 5 | 6 mm right | 4.0 mm to spare")
}

test "a look has a page, and there's no Worst moment if nothing fell" {
  set_time_limit(120s)
  tab = open_game()
  play(tab, cubes_at([4, 12]))
  tab.press("l")
  hold(tab, "left", 2500ms)
  open_at_dawn(tab)
  pages = read_to_the_end(tab)
  expect pages[1].ends_with("Page 2 of 3 | 8 mm right | 2.0 mm to spare")
  expect pages[2]
    == "2 cubes | 2 cubes | 9:30 pm | The wombat looked. | Page 3 of 3 | 2.0 mm to spare"
  expect tab.texts(css(".controls button")) == ["Previous", "Next", "Close"]

  // Keep the print comes back under this end of Close.
  tab.point_at("Close", 5.0, 20.0)
  tab.double_click("Close")
  wait(1s)
  expect tab.is_focused("Inquest") and tab.downloads().is_empty()
}

test "the inquest is in order and silent, changes nothing, and ends with its night"
    with Speaker = SilentSpeaker {} {
  set_time_limit(180s)
  tab = open_game()
  miss(tab, 2)
  miss_and_look_at_once(tab)
  miss(tab, 1)
  wait_for_verdict(tab)
  (dawn, records) = (tab.screen(), tab.stored(:local, "records"))
  tab.click("Inquest")
  expect read_to_the_end(tab).map(page => page.cut_text(": Whiff").0) == [
    "1 cube | 0 cubes | 9:10 pm | Cube 1",
    "2 cubes | 0 cubes | 9:20 pm | Cube 2",
    "0 cubes | 0 cubes | 9:40 pm | The wombat looked. | Page 3 of 5",
    "0 cubes | 0 cubes | 10:10 pm | Cube 3",
    "1 cube | 0 cubes | 10:20 pm | Cube 4",
  ]

  for key in ["left", "right"] {
    for _ in 0..9 { tab.press(key) }
  }

  expect tab.is_visible("Page 5 of 5") and Speaker.play.calls.size == 4
  tab.double_click("Close")
  expect tab.screen() == dawn and tab.stored(:local, "records") == records
  expect tab.texts(css(".clock b, .report dd")) == ["5:00 am", "0 mm", "1", "0", "4", "1"]
  expect tab.is_focused("Inquest")
  tab.press("enter")
  expect tab.is_visible("Page 1 of 5")

  tab.click("The Heap")
  expect tab.name_of(css("canvas")) == "The wombat faces The Heap, and sees 0 cubes."
  expect tab.texts(css(".clock b, .question, .tally, .findings")).join("") == "9:00 pm"
  hold(tab, "right", 1s)
  tab.press("l")
  hold(tab, "left", 2500ms)
  wait_for_verdict(tab)
  expect not tab.is_visible("Inquest") and tab.is_focused("Another night")
}

// The wind and the grass would have moved on, and no frame comes between Close and the second
// print.
test "the print is the same after an inquest as before it" {
  set_time_limit(120s)
  tab = open_game()
  tab.click("The Heap")
  miss(tab, 1)
  wait_for_verdict(tab)
  for count in 1..=2 {
    tab.press_in("Keep the print", "enter")
    tab.press_in("Inquest", "enter")
    expect becomes_true(5s, () => tab.downloads().size == count)
    wait(2s)
    tab.press("escape")
  }

  expect tab.downloads()[0] == tab.downloads()[1]
}

// The fourth cube has the longest caption of all.
test "an inquest's picture, words and buttons are in view together, on a screen of any shape" {
  set_time_limit(180s)
  tab = open_at(320, 480)
  play(tab, cubes_at([4, 11, 13, 14]))
  miss(tab, 8)
  wait_for_verdict(tab)
  expect not tab.overflows_horizontally(css(".controls button"))

  // The player has scrolled down to read the report.
  tab.scroll_by(css("html"), 0.0, 300.0)
  expect not is_on_screen(tab, css("canvas"), 320, 480)
  tab.click("Inquest")
  parts = css(".gauges > *, canvas, .caption, .findings, .controls button")
  expect is_on_screen(tab, parts, 320, 480)

  tab.click("Worst moment")
  for (pages, label) in [(0, "Page 4 of 12"), (8, "Page 12 of 12")] {
    for _ in 0..pages { tab.press("right") }
    expect tab.is_visible(label)
    for (width, height) in screen_sizes() {
      tab.resize(width, height)
      expect is_on_screen(tab, parts, width, height)
      expect not tab.overflows_horizontally(css("html, .controls button"))
      expect are_apart(tab, parts)
    }
  }
}
