// The real pile, and the law of balance that it obeys. Lengths are whole millimetres, and a place
// is measured to the right from the middle of the rock.

pub const cube_size = 20
pub const half_cube = cube_size / 2

// How far a rock's flat top reaches on each side of its middle. None is wider than a cube, so
// there's only ever room for one column.
pub type Crown = Int where 1 <= it <= half_cube

pub table Side | sign: F64 {
  left         | -1.0
  right        | 1.0
}

// The cubes that came off the pile, lowest first, and the side that they went over.
pub data Spill { cubes: List<Int>, side: Side }

// `error` is how far to the right a cube came down of the middle of what was really beneath it.
pub data Landing { error: Int, spill: Spill? = none }

pub fn Landing.cubes_lost(self) -> Int { @spill?.cubes.size else 0 }

// `cubes` has the place of each cube's middle, lowest first.
pub type Pile { pub readonly crown: Crown, pub readonly cubes: List<Int> }
  // The pile is balanced at every joint, and would still be with any number taken off its top.
  claim every end in 0..=@cubes.size {
    every level in 0..end { is_balanced(@cubes, @crown, level, end) }
  }

// Whether the cubes from `level` up to `end` have their centre of mass over what holds them up.
pub spec fn is_balanced(cubes: [Int], crown: Int, level: Int, end: Int) -> Bool {
  left_edge = if level == 0 { -crown } else { cubes[level - 1] - 10 }
  right_edge = if level == 0 { crown } else { cubes[level - 1] + 10 }
  left_edge * (end - level) < cubes[level..end].sum() < right_edge * (end - level)
}

// Whether the cubes from `level` upward have their centre of mass on or past that edge of what
// holds them up.
spec fn overhangs(cubes: [Int], crown: Int, level: Int, side: Side) -> Bool {
  count = cubes.size - level
  match side {
    :left =>
      cubes[level..].sum() <= count * (if level == 0 { -crown } else { cubes[level - 1] - 10 })
    :right =>
      cubes[level..].sum() >= count * (if level == 0 { crown } else { cubes[level - 1] + 10 })
  }
}

pub fn Pile.new(crown: Crown) -> Pile { Pile { crown, cubes: [] } }

// The place where the next cube would sit perfectly.
pub fn top_of(cubes: [Int]) -> Int { cubes.last() else 0 }

// Whether a cube with this error goes past the top without touching it.
pub fn Pile.is_cleared_by(self, error: Int) -> Bool {
  error.abs() >= if @cubes.is_empty() { @crown + half_cube } else { cube_size }
}

// The side that the cubes from `level` upward tip over, or none if they stay put.
fn tipping_side(cubes: [Int], crown: Crown, level: Int) -> Side? {
  require 0 <= level < cubes.size
  claim (result is none) == is_balanced(cubes, crown, level, cubes.size)
  claim if result is some(side) { overhangs(cubes, crown, level, side) }

  (middle, reach) = if level == 0 { (0, Int(crown)) } else { (cubes[level - 1], half_cube) }
  count = cubes.size - level
  moment = cubes[level..].sum() - middle * count
  if moment >= reach * count { :right } else if moment <= -reach * count { :left } else { none }
}

// Puts a cube on top. If that unbalances any joints, the pile breaks at the highest of them.
pub fn Pile.land(edit self, place: Int) -> Landing {
  spec stacked = old @cubes + [place]
  claim result.error == place - (old @cubes.last() else 0)
  claim @crown == old @crown

  // Something falls exactly when the pile couldn't have stood.
  claim (result.spill is none)
    == every level in 0..stacked.size { is_balanced(stacked, @crown, level, stacked.size) }

  // No cube is nudged, lost or made up.
  claim match result.spill {
    some(spill) => @cubes + spill.cubes == stacked and spill.cubes.size > 0
    none => @cubes == stacked
  }

  // What falls had lost its balance, and goes over the edge that it overhung. Every joint above
  // the break was sound.
  claim if result.spill is some(spill) {
    overhangs(stacked, @crown, @cubes.size, spill.side)
      and every level in @cubes.size + 1..stacked.size {
        is_balanced(stacked, @crown, level, stacked.size)
      }
  }

  // A cube that misses takes nothing with it, and falls on the side that it erred to.
  claim if result.error.abs() >= 10 {
    @cubes == old @cubes and result.spill?.side == if result.error < 0 { Side.left } else { :right }
  }

  error = place - top_of(@cubes)
  @cubes.push(place)
  for level in reverse 0..@cubes.size {
    side = tipping_side(@cubes, @crown, level) else continue
    spill = Spill { cubes: @cubes[level..], side }
    @cubes.truncate(level)
    return Landing { error, spill }
  }

  Landing { error }
}

// A cube that clears one cube of the pile can't come to rest on the cube or the rock below that.
// So it's honest for `land` to send every cube that misses the top to the ground.
pub proof fn no_ledge_holds_a_miss(pile: Pile, level: Int, place: Int) {
  require 0 <= level < pile.cubes.size
  require (place - pile.cubes[level]).abs() >= cube_size
  claim if level == 0 {
    place.abs() > pile.crown
  } else {
    (place - pile.cubes[level - 1]).abs() > half_cube
  }

  prove is_balanced(pile.cubes, pile.crown, level, level + 1)
}
