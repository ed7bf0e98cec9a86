import ./helpers { Turns, night_of, raising, spend, take_turn }
import ./night { Night, night_ms }
import ./pile { top_of }
import ./rock { Rock }

test "a collapse leaves the earlier events as they were" {
  history = night_of([4, 11, 13, 14]).history
  expect history.map(event => event.pile.cubes) == [[4], [4, 11], [4, 11, 13], []]
  expect history.map(event => event.believed) == [[0], [0, 0], [0, 0, 0], [0, 0, 0, 0]]
  expect history.map(event => event.cubes_lost()) == [0, 0, 0, 4]
}

test "a paid look is kept once, with the memory put right" {
  var night = night_of([4, 12])
  night.look()
  night.look()
  expect night.history.map(event => event.believed) == [[0], [0, 0], [4, 12]]
  expect night.history[2].cause == :look and worst_moment(night.history) is none
}

test "a look is timed before its cost, and a cube that lands during it comes after" {
  var night = Night(:loaf)
  spend(edit night, night_ms - 1000, raising)
  expect night.release()
  night.look()
  spend(edit night, 5000)
  expect night.history is [
    Event { cause: :look, elapsed_ms: 95_000, .. },
    Event { cause: :landing(1, _), elapsed_ms: 96_000, believed: [], .. },
  ]
}

test "the worst moment lost the most cubes, and is the earliest on a tie" {
  expect worst_moment(night_of([0, -6, -14, 6, 14]).history) == 2
  expect worst_moment(night_of([30, 4, 11, 13, 14, 30]).history) == 4
  expect worst_moment([]) is none
}

test "a night can be rebuilt from its history, and each fall has its plumb line over the edge" (
  rock: Rock,
  turns: Turns,
) {
  var night = night_of([0], rock: rock)
  for turn in turns { take_turn(edit night, turn, :steady) }
  spend(edit night, 2000)
  var pile = Pile(rock.crown), landed = 0
  for event in night.history {
    if event.cause is :landing(cube, landing) {
      landed += 1
      expect cube == landed and pile.land(top_of(pile.cubes) + landing.error) == landing
    }

    expect event.pile == pile
    spill = event.spill() else continue
    joint = event.marked_joint() else panic("cubes fell")
    expect joint.nearest_edge()
      == if spill.side == :left { joint.left_edge } else { joint.right_edge }
    expect spill.side.sign * (joint.centre_of_mass() - F64(joint.nearest_edge())) >= 0.0
  }

  expect pile == night.world.pile and landed == turns.size + 1
}
