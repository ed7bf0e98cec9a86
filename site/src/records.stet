// The tallest pile that has been measured on each rock, which the browser keeps.
import json { Json }
import storage
import ./rules/rock { Rock }

// The heights are in millimetres, by the rock's name.
data Records { heights: Map<Text, Int> = Map() }
Records is Json

live records = storage.slot("records", Records {})

pub fn height_on(rock: Rock) -> Int? { @records.value.heights.get(rock.name) }

pub fn enter(rock: Rock, height: Int) {
  @records.change(it => it.heights[rock.name] = max(height, it.heights.get(rock.name) else 0))
}
