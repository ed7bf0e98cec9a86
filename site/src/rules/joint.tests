import ./helpers { night_of }
import ./rock { Rock }

// For each landing, the level of the weakest joint and the tenths that it has to spare.
fn margins(places: [Int], rock: Rock = :loaf) -> List<(Int, Int)?> {
  night_of(places, rock: rock).history.map(event => {
    weakest_joint(event.pile).map(joint => (joint.level, joint.tenths_to_spare()))
  })
}

test "what's to spare is rounded up to a tenth, on either side, and on the rock's own top" {
  expect margins([4, 11, 13, 14]) == [(0, 60), (0, 25), (0, 7), none]
  expect margins([-3, -4, -4], rock: :hubris) == [(0, 20), (0, 15), (0, 14)]
}

test "the weakest joint may be between two cubes, and is the highest on a tie" {
  expect margins([0, -6, -14, 6]) == [(0, 100), (1, 40), (0, 100), (1, 40)]
  expect margins([4, 12]) == [(0, 60), (1, 20)]
  expect margins([0, 0, 0]) == [(0, 100), (1, 100), (2, 100)]
}

test "when cubes fall, the joint that's marked is the one that gave way" {
  falls: List<(List<Int>, (Int, F64, Int))> = [
    ([4, 11, 13, 14], (0, 10.5, 10)),
    ([0, -6, -14], (1, -10.0, -10)),
    ([-8, -3, 30], (2, 30.0, 7)),
  ]

  for (places, expected) in falls {
    joint = night_of(places).history[places.size - 1].marked_joint() else panic("cubes fell")
    expect (joint.level, joint.centre_of_mass(), joint.nearest_edge()) == expected
  }
}
