// Timings that land cubes at known places on The Loaf. The scripts in test/ use the same ones.
import json { Json }
import ./rules/helpers { spend }
import ./rules/night { Intent, Night }
import ./rules/pile { top_of }

// How many milliseconds to shuffle backward, and then to hold Space.
pub type Drop = (Int, Int)

// The night has to have waited 200 ms, and each cube is given a second to land.
data Play { places: List<Int>, drops: List<Drop> }
Play is Json

const plays_file: [u8] = embed "../../test/plays.json"

fn plays() -> List<Play> {
  json.decode<List<Play>>(plays_file) catch e { panic("{e}") }
}

// The drops that land a night's first cubes at these places.
pub fn cubes_at(places: [Int]) -> List<Drop> {
  known = plays()
  play = known.first_where(it => it.places.starts_with(places)) else panic("no play begins so")
  play.drops[..places.size]
}

test "each play lands its cubes where it says" {
  for play in plays() {
    var night = Night(:loaf), places = List<Int>()
    spend(edit night, 200)
    for (shuffle_ms, raise_ms) in play.drops {
      top = top_of(night.world.pile.cubes)
      spend(edit night, shuffle_ms, Intent { shuffle: :right })
      spend(edit night, raise_ms, Intent { is_raising: true })
      expect night.release()
      spend(edit night, 1000)
      if night.last_landing is some(landing) { places.push(top + landing.error) }
    }

    expect places == play.places
  }
}
