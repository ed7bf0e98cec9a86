// How near a pile is to falling. It's all in whole numbers, so that a tie is exactly a tie.
import ./pile { Crown, Pile, half_cube }

// The `count` cubes from `level` upward, and the edges of what holds them up. Their centre of mass
// is at `total / count`.
pub data Joint { level: Int, count: Int, total: Int, left_edge: Int, right_edge: Int }
  where count > 0

pub fn joint_at(cubes: [Int], crown: Crown, level: Int) -> Joint {
  require 0 <= level < cubes.size

  (middle, reach) = if level == 0 { (0, Int(crown)) } else { (cubes[level - 1], half_cube) }
  Joint {
    level,
    count: cubes.size - level,
    total: cubes[level..].sum(),
    left_edge: middle - reach,
    right_edge: middle + reach,
  }
}

pub fn Joint.centre_of_mass(self) -> F64 { F64(@total) / F64(@count) }

pub fn Joint.nearest_edge(self) -> Int {
  if 2 * @total < (@left_edge + @right_edge) * @count { @left_edge } else { @right_edge }
}

// This is `count` times the distance from the centre of mass to the nearest edge.
fn Joint.slack(self) -> Int {
  min(@total - @left_edge * @count, @right_edge * @count - @total)
}

pub fn Joint.tenths_to_spare(self) -> Int {
  // It's rounded up, by less than a tenth of a millimetre.
  claim (result - 1) * @count < 10 * @slack() <= result * @count

  (10 * @slack()).ceil_div(@count)
}

pub fn weakest_joint(pile: Pile) -> Joint? {
  claim (result is none) == pile.cubes.is_empty()

  // No joint has less to spare, and every higher one has more.
  claim if result is some(joint) { is_weakest(joint, pile, pile.cubes.size) }

  // A pile that stands is never said to have nothing to spare.
  claim if result is some(joint) { joint.tenths_to_spare() > 0 }

  if pile.cubes.is_empty() { return none }
  var weakest = joint_at(pile.cubes, pile.crown, 0)
  for level in 1..pile.cubes.size {
    joint = joint_at(pile.cubes, pile.crown, level)
    if joint.slack() * weakest.count <= weakest.slack() * joint.count { weakest = joint }
  }

  weakest
}

// Whether it's the weakest of the pile's joints below `end`, or the highest such.
spec fn is_weakest(joint: Joint, pile: Pile, end: Int) -> Bool {
  0 <= joint.level < end
    and joint.count == pile.cubes.size - joint.level
    and joint.total == pile.cubes[joint.level..].sum()
    and joint.slack() == slack_at(pile, joint.level)
    and every level in 0..end {
      spec excess = slack_at(pile, level) * joint.count - joint.slack() * (pile.cubes.size - level)
      excess > 0 or (excess == 0 and level <= joint.level)
    }
}

spec fn slack_at(pile: Pile, level: Int) -> Int {
  above = pile.cubes[level..]
  if level == 0 {
    pile.crown * above.size - above.sum().abs()
  } else {
    10 * above.size - (above.sum() - pile.cubes[level - 1] * above.size).abs()
  }
}
