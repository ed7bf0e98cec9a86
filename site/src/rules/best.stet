// The height to beat. It's kept apart from the night, which plays the same with or without it.
import ./inspection { Report, inspect, verdict_ms }
import ./night { Night }
import ./pile { cube_size }

// The line's height above the rock's top, in millimetres.
pub type Best = Int where it > 0

// `more` is how many more cubes would stand higher than the line. Unless it `is_checked`, that's
// only what the wombat believes.
pub data Tag { best: Best, more: Int, is_checked: Bool }

pub fn tag_for(night: Night, line: Best?) -> Tag? {
  claim result?.best == if night.morning_ms < verdict_ms { line } else { none }

  // That many more would do, and no fewer.
  claim if result is some(tag) {
    spec counted = if tag.is_checked { night.world.pile.cubes } else { night.memory.cubes }
    tag.more >= 0
      and 20 * (counted.size + tag.more) > tag.best
      and (tag.more == 0 or 20 * (counted.size + tag.more - 1) <= tag.best)
      and tag.is_checked == (night.gaze is :looking(_) or night.is_over())
  }

  if night.morning_ms >= verdict_ms { return none }
  best = try line
  counted = if night.is_over() { night.world.pile.cubes.size } else { night.memory.cubes.size }
  more = max(best / cube_size + 1 - counted, 0)
  Tag { best, more, is_checked: night.is_looking() or night.is_over() }
}

pub fn Tag.progress(self) -> Text {
  if @more == 0 { "beaten" } else { "{@more} more" }
}

pub fn Tag.words(self) -> Text {
  claim result.ends_with("beaten") == (@more == 0)

  if @more == 0 { "Best {@best} mm: beaten" } else { "Best {@best} mm: {@more} more" }
}

pub fn announcement(report: Report, line: Best?) -> Text? {
  claim if line is some(best) and report.height > best {
    result == "A new best, by {report.height - best} mm."
  } else {
    result is none
  }

  gain = report.height - (try line)
  if gain > 0 { "A new best, by {gain} mm." } else { none }
}

// Behind the wombat's back, a pile that has fallen gets the same tag as one that stands.
pub proof fn tag_gives_nothing_away(first: Night, second: Night, line: Best?) {
  require first.gaze is :away and second.gaze is :away
  require not first.is_over() and not second.is_over()
  require first.memory == second.memory
  claim tag_for(first, line) == tag_for(second, line)
}

// Nobody is told "beaten" as the inspector walks in and then refused, or the other way about.
pub proof fn tag_agrees_with_the_inspector(night: Night, line: Best?) {
  require night.is_over()
  claim if tag_for(night, line) is some(tag) {
    (tag.more == 0) == (announcement(inspect(night), line) is not none)
  }
}
