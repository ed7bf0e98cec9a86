// What a landing sounds like, and the caption that's printed for it. These are all that the wombat
// has to go on, so they never lie.
import ./pile { Landing, Side }

// `ms` is how long the sound lasts, and `bend` how far its pitch slides, in hertz.
pub table Noise | word: Str | ms: Int | bend: Int {
  clack         | "Clack"   | 90      | 0
  click         | "Click"   | 130     | 90
  scuff         | "Scuff"   | 220     | 160
  scrape        | "Scrape"  | 380     | 230
  clonk         | "Clonk"   | 300     | 280
  whiff         | "Whiff"   | 500     | 330
}

pub table noise_of(distance: Int) -> Noise {
  0       => :clack
  1..=2   => :click
  3..=5   => :scuff
  6..=9   => :scrape
  10..=19 => :clonk
  else    => :whiff
}

pub fn side_of(error: Int) -> Side? {
  claim (result == :left) == (error < 0) and (result == :right) == (error > 0)

  if error < 0 { :left } else if error > 0 { :right } else { none }
}

table wording(noise: Noise, side: Side?) -> Str {
  :click  | some(:left)  => "Click, a whisker to the left."
  :click  | some(:right) => "Click, a whisker to the right."
  :scuff  | some(:left)  => "Scuff, a little to the left."
  :scuff  | some(:right) => "Scuff, a little to the right."
  :scrape | some(:left)  => "Scrape, well to the left."
  :scrape | some(:right) => "Scrape, well to the right."
  :clonk  | some(:left)  => "Clonk, over the edge to the left."
  :clonk  | some(:right) => "Clonk, over the edge to the right."
  :whiff  | some(:left)  => "Whiff, wide to the left."
  :whiff  | some(:right) => "Whiff, wide to the right."
  _       | _            => "Clack, dead centre."
}

pub fn caption(landing: Landing) -> Text {
  claim result.ends_with("left.") == (landing.error < 0)
  claim result.ends_with("right.") == (landing.error > 0)
  claim result.ends_with("centre.") == (landing.error == 0)

  // Nor does it name the wrong side anywhere else.
  claim result.contains("left") == (landing.error < 0)
  claim result.contains("right") == (landing.error > 0)

  wording(noise_of(landing.error.abs()), side_of(landing.error))
}

// This names no side, so that it can't be mistaken for the way that the cube erred.
pub table aftermath(cubes_lost: Int) -> Str {
  0    => ""
  1    => "Then a thud."
  2    => "Then two thuds."
  3    => "Then three thuds."
  else => "Then a great many thuds."
}

pub proof fn aftermath_counts_the_thuds(landing: Landing) {
  spec lost = if landing.spill is some(spill) { spill.cubes.size } else { 0 }
  spec words = aftermath(landing.cubes_lost())
  claim words.is_empty() == (lost == 0)
    and words.ends_with(" a thud.") == (lost == 1)
    and words.ends_with(" two thuds.") == (lost == 2)
    and words.ends_with(" three thuds.") == (lost == 3)
    and words.ends_with(" many thuds.") == (lost > 3)
}

const middle_pitch = 520

// `pan` goes from -100 in the left ear to 100 in the right.
pub data Sound { pan: Int, first_pitch: Int, last_pitch: Int, ms: Int, thuds: Int }

// The pitch tells the side too, for anyone with one speaker or one ear. As on a piano, left is low.
pub fn sound_of(landing: Landing) -> Sound {
  claim (result.pan < 0) == (landing.error < 0) and (result.pan > 0) == (landing.error > 0)
  claim (result.last_pitch < result.first_pitch) == (landing.error < 0)
  claim (result.last_pitch > result.first_pitch) == (landing.error > 0)

  // No error is too slight to hear.
  claim if landing.error != 0 {
    result.pan.abs() >= 50 and (result.last_pitch - result.first_pitch).abs() >= 60
  }

  // Nor is any sound too short, too low or too high.
  claim result.ms >= 80 and 150 <= result.first_pitch <= 2000 and 150 <= result.last_pitch <= 2000

  // Each thud is a cube that has left the pile.
  claim result.thuds == if landing.spill is some(spill) { spill.cubes.size } else { 0 }

  noise = noise_of(landing.error.abs())
  direction = landing.error.clamp(-1, 1)
  Sound {
    pan: 85 * direction,
    first_pitch: middle_pitch,
    last_pitch: middle_pitch + noise.bend * direction,
    ms: noise.ms,
    thuds: landing.cubes_lost(),
  }
}
