import test_tabs { BrowserTab, css, open_blank_tab, wait }
import ./helpers { drop_cube, hold, open_game, wait_for_dawn, wait_for_verdict }

with test_tabs

test "the real height is recorded for its own rock, and outlasts a reload" {
  set_time_limit(120s)
  tab = open_game()
  drop_cube(tab, shuffle: 1s)
  drop_cube(tab, shuffle: 2s)
  wait_for_verdict(tab)
  tab.click("Next rock")
  expect tab.name_of(css("canvas")) == "The wombat faces The Bishop, and sees 0 cubes."
  tab.reload()
  expect tab.texts(css(".rocks button"))[..2] == ["The Loaf best 20 mm", "The Bishop"]
}

test "moving on once the tape has been read, but before the verdict, keeps the record" {
  set_time_limit(120s)
  tab = open_game()
  drop_cube(tab, shuffle: 1s)
  wait_for_dawn(tab)
  wait(3200ms)
  expect tab.count(css(".report")) == 0
  tab.click("The Bishop")
  expect tab.texts(css(".rocks button"))[..2] == ["The Loaf best 20 mm", "The Bishop"]
}

// What's in storage outlasts every way of leaving. The cube is let go 100 ms before dawn.
test "the height is saved at every moment from the night's last landing on, and not before" {
  set_time_limit(120s)
  tab = open_game()
  hold(tab, "right", 1s)
  tab.set_frame_rate(5)
  wait(93s)
  tab.set_frame_rate(10)
  wait(700ms)
  hold(tab, "space", 1200ms)
  wait(100ms)
  expect tab.texts(css(".clock b, .caption")) == ["5:00 am", "Not a sound in the bush."]

  while not tab.is_visible("Another night") {
    has_landed = tab.texts(css(".believed b")) == ["1 cube"]
    expect (tab.stored(:local, "records") else "")
      == if has_landed { `{"heights":{"loaf":20}}` } else { "" }
    wait(100ms)
  }

  expect tab.texts(css(".report dd"))[0] == "20 mm"
}

test "a worse night leaves the record standing" {
  set_time_limit(120s)
  tab = open_game()
  tab.store(:local, "records", `{"heights":{"hubris":60}}`)
  tab.click("The Hubris best 60 mm")
  drop_cube(tab)
  wait_for_verdict(tab)
  expect tab.texts(css(".rocks button")).last() == "The Hubris best 60 mm"
  expect not tab.is_visible("Next rock")
}

fn open_with_records(records: Text) -> BrowserTab {
  tab = open_blank_tab()
  tab.resize(1280, 720)
  tab.store(:local, "records", records)
  tab.visit("/")
  tab.set_frame_rate(10)
  wait(200ms)
  tab
}

fn records_after_one_cube(tab: BrowserTab) -> Text? {
  drop_cube(tab, shuffle: 1s)
  wait_for_verdict(tab)
  expect tab.texts(css(".report dd"))[0] == "20 mm"
  tab.stored(:local, "records")
}

test "the page opens with the records that were saved, and a low night leaves them alone" {
  set_time_limit(120s)
  saved = `{"heights":{"loaf":60,"heap":100}}`
  tab = open_with_records(saved)
  expect tab.texts(css(".rocks button"))
    == ["The Loaf best 60 mm", "The Bishop", "The Heap best 100 mm", "The Thumb", "The Hubris"]
  expect tab.texts(css(".best")) == ["Best 60 mm: 4 more"]
  expect records_after_one_cube(tab) == saved
}

test "records that were cut short count as none, and the next height replaces them" {
  set_time_limit(120s)
  tab = open_with_records(`{"heights":{"lo`)
  expect tab.texts(css(".rocks button"))
    == ["The Loaf", "The Bishop", "The Heap", "The Thumb", "The Hubris"]
  expect tab.texts(css(".best")).join("") == ""
  expect records_after_one_cube(tab) == `{"heights":{"loaf":20}}`
}
