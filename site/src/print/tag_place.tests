import ../rules/helpers { Turn, drop_after, hit_and_miss, play_to_the_end, take_turn }
import ../rules/rock
import ./camera { camera_for }
import ./cubes { pink_cubes }
import ./helpers as print_helpers { sheets }
import ./lettering { noise_place }

// Together, any more of these might not fit in a night.
type Misses = Int where 0 <= it <= 16
type FewTurns = List<Turn> where it.size <= 5

type Cubes = Int where 1 <= it <= 40

fn round(x: F64, height: F64, across: F64, up: F64) -> Area {
  Area { left: x - across, top: -height - up, right: x + across, bottom: up - height }
}

fn expect_clear(night: Night, best: Best) {
  cubes = pink_cubes(night).map(cube => round(cube.x, cube.height, 10.0, 10.0))
  signs = [-1.0, 0.0, 1.0].map(direction => {
    (x, height) = noise_place(night, direction)
    if direction == 0.0 { round(x, height, 32.0, 14.0) } else { round(x, height, 44.0, 17.0) }
  })

  for sheet in sheets {
    frame = camera_for(night).frame(sheet.width, sheet.height)
    tag = place_tag(sheet, frame, night, best)
    others = cubes + signs + tally_areas(frame, sheet.unit() / frame.scale)
    expect others.filter(area => area.overlaps(tag)) == []
    expect not (inset_area(frame, night)?.overlaps(tag) else false)
    expect frame.left <= tag.left and tag.right < frame.left + frame.width + 0.001
    expect frame.top <= tag.top and tag.bottom < frame.top + frame.height + 0.001

    // It's never a third of the picture from its line, or from the edge that the line is beyond.
    y = line_y(night, best).clamp(frame.top, frame.top + frame.height)
    expect max(tag.top - y, y - tag.bottom) < frame.height / 3.0
  }
}

test "the tag is in view, near its line and clear of the rest, from dusk to dawn" (
  rock: rock.Rock,
  best: Cubes,
  misses: Misses,
  turns: FewTurns,
) {
  set_time_limit(120s)
  var night = Night(rock)
  expect_clear(night, 20 * best)
  for _ in 0..misses { drop_after(edit night) }
  for turn in turns {
    take_turn(edit night, turn, :wild, least_pause_ms: 2000)
    expect_clear(night, 20 * best)
  }

  play_to_the_end(edit night)
  expect_clear(night, 20 * best)
}

test "the tag's place doesn't give the real pile away" {
  (hit, miss) = hit_and_miss()
  for sheet in sheets {
    frame = camera_for(hit).frame(sheet.width, sheet.height)
    expect place_tag(sheet, frame, hit, 20) == place_tag(sheet, frame, miss, 20)
  }
}
