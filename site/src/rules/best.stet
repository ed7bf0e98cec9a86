// The height to beat. It's kept apart from the night, which plays the same with or without it.
import ./inspection { Report, inspect, verdict_ms }
import ./night { Night }
import ./pile { cube_size }

// A rock's best height, in millimetres above its top. A best of 0 mm leaves nothing to beat.
pub type Best = Int where it > 0

// `more` is how many more cubes would stand higher than the best. Unless it `is_checked`, that's
// only what the wombat believes.
pub data Tag { best: Best, more: Int, is_checked: Bool }

pub fn tag_for(night: Night, best: Best?) -> Tag? {
  claim result?.best == if night.morning_ms < verdict_ms { best } else { none }

  // That many more would do, and no fewer.
  claim if result is some(tag) {
    spec counted = if tag.is_checked { night.world.pile.cubes } else { night.memory.cubes }
    tag.more >= 0
      and 20 * (counted.size + tag.more) > tag.best
      and (tag.more == 0 or 20 * (counted.size + tag.more - 1) <= tag.best)
      and tag.is_checked == (night.gaze is :looking(_) or night.is_over())
  }

  if night.morning_ms >= verdict_ms { return none }
  height = try best
  counted = if night.is_over() { night.world.pile.cubes.size } else { night.memory.cubes.size }
  more = max(height / cube_size + 1 - counted, 0)
  Tag { best: height, more, is_checked: night.is_looking() or night.is_over() }
}

// The tag's words, in the three pieces that its rows are made of.
pub fn Tag.pieces(self) -> (Text, Text, Text) {
  ("Best", "{@best} mm:", if @more == 0 { "beaten" } else { "{@more} more" })
}

pub fn Tag.words(self) -> Text {
  claim result.ends_with("beaten") == (@more == 0)

  (label, height, progress) = @pieces()
  "{label} {height} {progress}"
}

pub fn announcement(report: Report, best: Best?) -> Text? {
  claim if best is some(height) and report.height > height {
    result == "A new best, by {report.height - height} mm."
  } else {
    result is none
  }

  gain = report.height - (try best)
  if gain > 0 { "A new best, by {gain} mm." } else { none }
}

// Behind the wombat's back, a pile that has fallen gets the same tag as one that stands.
pub proof fn tag_gives_nothing_away(first: Night, second: Night, best: Best?) {
  require first.gaze is :away and second.gaze is :away
  require not first.is_over() and not second.is_over()
  require first.memory == second.memory
  claim tag_for(first, best) == tag_for(second, best)
}

// Nobody is told "beaten" as the inspector walks in and then refused, or the other way about.
pub proof fn tag_agrees_with_the_inspector(night: Night, best: Best?) {
  require night.is_over()
  claim if tag_for(night, best) is some(tag) {
    (tag.more == 0) == (announcement(inspect(night), best) is not none)
  }
}
