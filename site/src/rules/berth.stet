// Where fallen cubes come to rest. They lie in two ragged rows on each side of the rock, in front
// of the wombat's feet and the inspector's.
import ./pile { cube_size, half_cube }

// `gap` is from the rock's foot to the cube's middle, and `nearness` is how far toward the viewer
// it lies. Both are in millimetres, and `tilt` is in radians.
pub data Berth { gap: Int, nearness: Int, tilt: F64 }

const berths = [
  Berth { gap: 13, nearness: 20, tilt: -0.1 },
  Berth { gap: 22, nearness: 38, tilt: 0.08 },
  Berth { gap: 39, nearness: 19, tilt: 0.14 },
  Berth { gap: 48, nearness: 38, tilt: -0.12 },
  Berth { gap: 63, nearness: 20, tilt: 0.0 },
  Berth { gap: 75, nearness: 38, tilt: 0.1 },
  Berth { gap: 88, nearness: 19, tilt: -0.15 },
  Berth { gap: 99, nearness: 38, tilt: -0.03 },
  Berth { gap: 114, nearness: 20, tilt: 0.07 },
  Berth { gap: 124, nearness: 38, tilt: 0.13 },
  Berth { gap: 139, nearness: 19, tilt: -0.06 },
  Berth { gap: 150, nearness: 38, tilt: -0.11 },
]

// `earlier` is how many cubes have reached the ground on this side. Once every berth is taken, they
// go round again a little further out.
pub fn berth_after(earlier: Size) -> Berth {
  claim result.gap > half_cube

  berth = berths[earlier % berths.size]
  Berth { ..berth, gap: berth.gap + earlier / berths.size * 8 % 13 }
}

// The first twelve are side by side, or one behind another by nearly a cube.
pub proof fn twelve_lie_apart(first: Size, second: Size) {
  require first < second < 12

  spec a = berth_after(first)
  spec b = berth_after(second)
  claim (a.gap - b.gap).abs() >= cube_size + 4 or (a.nearness - b.nearness).abs() >= cube_size - 2
}
