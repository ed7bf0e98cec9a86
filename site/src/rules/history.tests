import ./helpers { night_of, spend }
import ./night { Intent, Night, night_ms }

const raising = Intent { is_raising: true }

test "a collapse leaves the earlier events as they were" {
  history = night_of([4, 11, 13, 14]).history
  expect history.map(event => event.pile.cubes) == [[4], [4, 11], [4, 11, 13], []]
  expect history.map(event => event.believed) == [[0], [0, 0], [0, 0, 0], [0, 0, 0, 0]]
  expect history.map(event => event.cubes_lost()) == [0, 0, 0, 4]
}

test "a paid look is kept once, with the memory put right" {
  var night = night_of([4, 12])
  night.look()
  night.look()
  expect night.history.map(event => event.believed) == [[0], [0, 0], [4, 12]]
  expect night.history[2].cause == :look and worst_moment(night.history) is none
}

test "a look is timed before its cost, and a cube that lands during it comes after" {
  var night = Night(:loaf)
  spend(edit night, night_ms - 1000, raising)
  expect night.release()
  night.look()
  spend(edit night, 5000)
  expect night.history is [
    Event { cause: :look, elapsed_ms: 95_000, .. },
    Event { cause: :landing(1, _), elapsed_ms: 96_000, believed: [], .. },
  ]
}

test "the worst moment lost the most cubes, and is the earliest on a tie" {
  expect worst_moment(night_of([0, -6, -14, 6, 14]).history) == 2
  expect worst_moment(night_of([30, 4, 11, 13, 14, 30]).history) == 4
  expect worst_moment([]) is none
}
