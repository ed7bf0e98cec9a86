// The prominent rocks, from the kindest to the cruellest, and the weather on each.
import ./pile { Crown }

// `foot` is half the width at the ground. The lower `taper` is, the rounder the shoulders are.
pub table Rock | title: Str   | crown: Crown | height: F64 | foot: F64 | taper: F64 {
  loaf         | "The Loaf"   | 10           | 34.0        | 46.0      | 0.38
  bishop       | "The Bishop" | 9            | 52.0        | 38.0      | 0.5
  heap         | "The Heap"   | 8            | 66.0        | 46.0      | 0.8
  thumb        | "The Thumb"  | 7            | 84.0        | 27.0      | 0.3
  hubris       | "The Hubris" | 5            | 112.0       | 36.0      | 1.15
}

// `prevailing` and `gust` are speeds in millimetres a second, and a positive one blows rightward.
pub data Weather { forecast: Text, prevailing: F64, gust: F64 }

pub table weather_on(rock: Rock) -> Weather {
  :loaf   => Weather { forecast: "Low, broad and windless.", prevailing: 0.0, gust: 0.0 }
  :bishop => Weather { forecast: "A steady breeze blows to the right.", prevailing: 13.0, gust: 3.0 }
  :heap   => Weather { forecast: "Gusts blow to the left, with lulls.", prevailing: -12.0, gust: 12.0 }
  :thumb  => Weather { forecast: "Narrow, and the wind can't decide.", prevailing: 0.0, gust: 22.0 }
  :hubris => Weather { forecast: "Barely a top at all, in a gale.", prevailing: 6.0, gust: 30.0 }
}

pub fn Rock.breeze(self, seconds: F64) -> F64 {
  weather = weather_on(self)
  weather.prevailing + weather.gust * (0.7 * (seconds * 0.5).sin() + 0.3 * (seconds * 1.3).sin())
}

// Half the rock's width at a height above the ground. It's both drawn and bumped into.
pub fn Rock.reach_at(self, height: F64) -> F64 {
  depth = (1.0 - height / @height).clamp(0.0, 1.0)
  F64(@crown) + (@foot - F64(@crown)) * depth.pow(@taper)
}

pub fn Rock.next(self) -> Rock? { Rock.all.get(Int(self) + 1) }

expect Rock.loaf.reach_at(34.0) == 10.0 and Rock.loaf.reach_at(0.0) == 46.0
expect Rock.loaf.next() == :bishop and Rock.hubris.next() is none

test "the forecasts are true" (tenths: u16) {
  seconds = F64(tenths) / 10.0
  expect Rock.loaf.breeze(seconds) == 0.0
  expect Rock.bishop.breeze(seconds) > 0.0
  expect Rock.heap.breeze(seconds) <= 0.0
}
