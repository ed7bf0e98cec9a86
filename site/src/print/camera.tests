import ../rules/helpers { Turns, drop_after, play_to_the_end, spend, take_turn }
import ./cubes { exhibit_of }
import ./lettering { noise_place }
import ../rules/rock

// With its point, its tilt and its margin, a sign reaches 45 mm sideways and 18 mm up or down.
fn expect_all_in_view(night: Night) {
  camera = camera_for(night)
  for direction in [-1.0, 0.0, 1.0] {
    (x, height) = noise_place(night, direction)
    expect camera.left <= x - 45.0 and x + 45.0 <= camera.right
    expect camera.floor <= height - 18.0 and height + 18.0 <= camera.ceiling
  }

  for place in night.world.pile.cubes + night.last_belief().cubes {
    expect camera.left + 10.0 <= F64(place) <= camera.right - 10.0
  }
}

test "the camera takes in both piles' width and any sign, from dusk to dawn" (
  rock: rock.Rock,
  turns: Turns,
) {
  var night = Night(rock)
  drop_after(edit night, shuffle_ms: 1200)
  for turn in turns {
    take_turn(edit night, turn, :steady)
    spend(edit night, 500)
    expect_all_in_view(night)
  }

  play_to_the_end(edit night)
  expect_all_in_view(night)
}

test "each page of an inquest takes in the whole rock and every cube" (
  rock: rock.Rock,
  turns: Turns,
) {
  var night = Night(rock)
  for turn in turns {
    take_turn(edit night, turn, :wild)
    spend(edit night, 500)
  }

  for event in night.history {
    exhibit = exhibit_of(rock, event)
    for (width, height) in [(200.0, 900.0), (900.0, 200.0)] {
      frame = camera_for_exhibit(exhibit).frame(width, height)
      right = frame.left + frame.width
      expect frame.left < -rock.foot and rock.foot < right
      expect frame.top < -rock.height and frame.top + frame.height > 0.0
      for cube in exhibit.blue + exhibit.pink + exhibit.lost {
        expect frame.left + 12.0 < cube.x < right - 12.0 and cube.height + 12.0 < -frame.top
      }
    }
  }
}

test "the camera climbs with a tall pink pile, and pulls back to the ground for a look" {
  var night = Night(:loaf)
  for _ in 0..15 { drop_after(edit night) }
  spend(edit night, 1500)
  expect camera_for(night).floor == 89.0 and camera_for(night).ceiling == 459.0
  night.look()
  expect camera_for(night).floor == 0.0 and camera_for(night).ceiling == 459.0
}
