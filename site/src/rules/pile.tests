fn pile_of(places: [Int], crown: Crown = 10) -> Pile {
  var pile = Pile(crown)
  for place in places { _ = pile.land(place) }
  pile
}

test "a cube stays until its middle reaches the edge" {
  expect pile_of([0, 9]).cubes == [0, 9]
  expect pile_of([0, 10]).cubes == [0]
  expect pile_of([0, -9]).cubes == [0, -9]
  expect pile_of([0, -10]).cubes == [0]
}

test "a narrow rock holds less" {
  expect pile_of([4], crown: 5).cubes == [4]
  expect pile_of([5], crown: 5).cubes == []
}

test "an error is measured from the real top cube" {
  var pile = pile_of([6])
  expect pile.land(2) == Landing { error: -4 }
}

test "small errors to one side add up, and break the pile low down" {
  var pile = pile_of([0, 5, 10])
  expect pile.land(15) == Landing { error: 5, spill: Spill { cubes: [5, 10, 15], side: :right } }
  expect pile.cubes == [0]
}

test "a cube that errs to the left can still tip a leaning pile to the right" {
  var pile = pile_of([0, 6, 13])
  expect pile.land(12) == Landing { error: -1, spill: Spill { cubes: [6, 13, 12], side: :right } }
}

test "the whole pile can go over the rock's edge" {
  var pile = pile_of([-3], crown: 5)
  expect pile.land(-8).spill == Spill { cubes: [-3, -8], side: :left }
  expect pile.cubes == []
}

test "a wide miss takes nothing with it" {
  var pile = pile_of([0, 1, 2])
  expect pile.land(90).cubes_lost() == 1
  expect pile.cubes == [0, 1, 2]
}

type Error = Int where -12 <= it <= 12

test "a pile and its mirror image fare alike" (errors: List<Error>, crown: Crown) {
  var pile = Pile(crown), mirrored = Pile(crown)
  for error in errors {
    place = top_of(pile.cubes) + error
    expect pile.land(place).cubes_lost() == mirrored.land(-place).cubes_lost()
    expect mirrored.cubes == pile.cubes.map(cube => -cube)
  }
}

// The top three overhang the bottom cube, and all four overhang the rock.
test "when two joints give way, the pile breaks at the higher" {
  var pile = pile_of([3, 8, 13])
  expect pile.land(18).spill == Spill { cubes: [8, 13, 18], side: :right }
  expect pile.cubes == [3]
}
