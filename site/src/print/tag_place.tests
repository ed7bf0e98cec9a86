import ../rules/helpers { drop_after, spend }
import ../rules/night { Intent }
import ../rules/rock
import ./camera { camera_for }
import ./cubes { pink_cubes }
import ./helpers as print_helpers { sheets }
import ./lettering { noise_place }

data Turn { shuffle: u8, then_looks: Bool }
type Misses = Int where 0 <= it <= 16
type Turns = List<Turn> where it.size <= 5
type Cubes = Int where 1 <= it <= 40

fn round(x: F64, height: F64, across: F64, up: F64) -> Area {
  Area { left: x - across, top: -height - up, right: x + across, bottom: up - height }
}

fn expect_clear(night: Night, best: Best) {
  cubes = pink_cubes(night).map(cube => round(cube.x, cube.height, 10.0, 10.0))
  signs = [-1.0, 0.0, 1.0].map(direction => {
    (x, height) = noise_place(night, direction)
    if direction == 0.0 { round(x, height, 32.0, 14.0) } else { round(x, height, 44.0, 17.0) }
  })

  for sheet in sheets {
    frame = camera_for(night).frame(sheet.width, sheet.height)
    tag = place_tag(sheet, frame, night, best)
    others = cubes + signs + tally_areas(frame, sheet.unit() / frame.scale)
    expect others.filter(area => area.overlaps(tag)) == []
    expect not (inset_area(frame, night)?.overlaps(tag) else false)
    expect frame.left <= tag.left and tag.right < frame.left + frame.width + 0.001
    expect frame.top <= tag.top and tag.bottom < frame.top + frame.height + 0.001

    // It's never a third of the picture from its line, or from the edge that the line is beyond.
    y = line_y(night, best).clamp(frame.top, frame.top + frame.height)
    expect max(tag.top - y, y - tag.bottom) < frame.height / 3.0
  }
}

test "the tag is in view, near its line and clear of the rest, from dusk to dawn" (
  rock: rock.Rock,
  best: Cubes,
  misses: Misses,
  turns: Turns,
) {
  set_time_limit(120s)
  var night = Night(rock)
  expect_clear(night, 20 * best)
  for _ in 0..misses { drop_after(edit night) }
  for turn in turns {
    drop_after(edit night, shuffle_ms: 6 * Int(turn.shuffle))
    spend(edit night, 2000)
    if turn.then_looks { night.look() }
    expect_clear(night, 20 * best)
  }

  while not night.is_over() { spend(edit night, 1000, Intent { shuffle: :left }) }
  expect_clear(night, 20 * best)
}

test "the tag's place doesn't give the real pile away" {
  var hit = Night(:loaf), miss = Night(:loaf)
  drop_after(edit hit, shuffle_ms: 1100)
  drop_after(edit miss)
  spend(edit hit, 1000)
  spend(edit miss, 1000)
  expect hit.world.pile.cubes.size == 1 and miss.world.pile.cubes.size == 0
  for sheet in sheets {
    frame = camera_for(hit).frame(sheet.width, sheet.height)
    expect place_tag(sheet, frame, hit, 20) == place_tag(sheet, frame, miss, 20)
  }
}
