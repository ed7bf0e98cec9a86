// Steps and questions that the page's tests share.
import test_tabs { BrowserTab, TestColor, becomes_true, css, open_tab, wait }
import ./plays { Drop }
import ./rules/hearing { Sound }
import ./speaker { Speaker }

pub data SilentSpeaker {}

pub SilentSpeaker is Speaker {
  fn wake(self) {}
  fn play(self, _sound: Sound) {}
}

// Ten frames a second keeps the tests quick, and every wait here is a whole number of them.
pub fn open_game() -> BrowserTab {
  tab = open_tab("/")
  tab.set_frame_rate(10)
  wait(200ms)
  tab
}

pub fn open_at(width: Int, height: Int) -> BrowserTab {
  tab = open_game()
  tab.resize(width, height)
  tab
}

pub fn hold(tab: BrowserTab, key: Str, time: Duration) {
  tab.key_down(key)
  wait(time)
  tab.key_up(key)
}

// Shuffles backward, raises the rump, lets go, and waits for the cube to land.
pub fn drop_cube(tab: BrowserTab, shuffle: Duration = 0s, raise: Duration = 1200ms) {
  hold(tab, "right", shuffle)
  hold(tab, "space", raise)
  wait(1s)
}

pub fn play(tab: BrowserTab, drops: [Drop]) {
  for (shuffle_ms, raise_ms) in drops {
    drop_cube(tab, shuffle: Duration.from_ms(shuffle_ms), raise: Duration.from_ms(raise_ms))
  }
}

// Without a shuffle, each cube goes wide to the left. Two seconds raise the rump over any pile.
pub fn miss(tab: BrowserTab, count: Int) {
  for _ in 0..count { drop_cube(tab, raise: 2s) }
}

pub fn miss_and_look_at_once(tab: BrowserTab) {
  hold(tab, "space", 3s)
  tab.press("l")
  wait(3s)
}

pub fn wait_for_dawn(tab: BrowserTab) {
  tab.set_frame_rate(4)
  expect becomes_true(97s, () => tab.texts(css(".clock b")) == ["5:00 am"])
  tab.set_frame_rate(10)
}

pub fn wait_for_verdict(tab: BrowserTab) {
  tab.set_frame_rate(4)
  expect becomes_true(101s, () => tab.is_visible("Another night"))
  tab.set_frame_rate(10)
}

pub fn is_waiting_to_begin(tab: BrowserTab) -> Bool {
  tab.texts(css(".clock b, .caption")) == ["9:00 pm", "Hold Backward to begin."]
}

// These lie on both sides of each change of layout. A narrow screen is an upright one.
pub fn screen_sizes() -> List<(Int, Int)> {
  widths = [320, 390, 400, 575, 576, 700, 895, 896, 1280, 1920]
  heights = [360, 400, 463, 464, 480, 540, 591, 592, 720, 751, 752, 844, 1200]
  widths
    .flat_map(width => heights.map(height => (width, height)))
    .filter(((width, height)) => width >= 576 or height >= 480)
}

pub fn are_apart(tab: BrowserTab, target: Str) -> Bool {
  boxes = tab.bounding_boxes(target)
  boxes.all(box => boxes.count(other => box.overlaps(other)) == 1)
}

pub fn is_on_screen(tab: BrowserTab, target: Str, width: Int, height: Int) -> Bool {
  boxes = tab.bounding_boxes(target)
  not boxes.is_empty() and boxes.all(box => {
    0.0 <= box.x <= F64(width) - box.width and 0.0 <= box.y <= F64(height) - box.height
  })
}

pub type Inks = neither | pink | blue | both

// The inks of a cube at a point of the world, in millimetres, while the pile is low. Only a cube is
// printed in flat colour, so every pixel of a row has to agree, apart from a fleck or two. `span`
// is the width that the camera takes in, which is greater at dawn.
pub fn cube_at(tab: BrowserTab, x: F64, height: F64, span: F64 = 350.0) -> Inks {
  row = pixels_at(tab, x, height + 2.0, span).map(inks_of)
  Inks.all.first_where(inks => row.count(other => other == inks) >= 7) else :neither
}

pub fn is_bare_paper(tab: BrowserTab, x: F64, height: F64) -> Bool {
  pixels_at(tab, x, height, 350.0).all(color => color.r > 235 and color.g > 225)
}

pub fn is_free_of_blue(tab: BrowserTab, x: F64, height: F64, span: F64 = 350.0) -> Bool {
  pixels_at(tab, x, height, span).all(color => color.r > 235)
}

// A row of nine pixels, which is about four millimetres. `ceiling` is how high the camera sees.
pub fn pixels_at(
  tab: BrowserTab,
  x: F64,
  height: F64,
  span: F64 = 350.0,
  ceiling: F64 = 230.0,
) -> List<TestColor> {
  sheet = tab.bounding_box(css("canvas"))
  scale = min(sheet.width / span, sheet.height / (ceiling + 40.0))
  across = (x + 250.0) * scale + 0.4 * (sheet.width - span * scale)
  down = sheet.height - (height + 40.0) * scale
  List.filled_by(9, i => tab.color_at(css("canvas"), across + F64(i - 4), down))
}

fn inks_of(color: TestColor) -> Inks {
  match (color.r > color.g + 15, color.b > color.r + 10) {
    (true, true) => :both
    (true, false) if color.g < 185 => :pink
    (false, true) if color.g > 130 => :blue
    else => :neither
  }
}
