// How near a pile is to falling. It's all in whole numbers, so that a tie is exactly a tie.
import ./pile { Crown, Pile, half_cube, is_balanced }

// The `count` cubes from `level` upward, and the edges of what holds them up. Their centre of mass
// is at `total / count`.
pub data Joint { level: Int, count: Int, total: Int, left_edge: Int, right_edge: Int }
  where count > 0

pub fn joint_at(cubes: [Int], crown: Crown, level: Int) -> Joint {
  require 0 <= level < cubes.size

  (middle, reach) = if level == 0 { (0, Int(crown)) } else { (cubes[level - 1], half_cube) }
  Joint {
    level,
    count: cubes.size - level,
    total: cubes[level..].sum(),
    left_edge: middle - reach,
    right_edge: middle + reach,
  }
}

pub fn Joint.centre_of_mass(self) -> F64 { F64(@total) / F64(@count) }

pub fn Joint.nearest_edge(self) -> Int {
  if 2 * @total < (@left_edge + @right_edge) * @count { @left_edge } else { @right_edge }
}

// This is `count` times the distance from the centre of mass to the nearest edge.
fn Joint.slack(self) -> Int {
  min(@total - @left_edge * @count, @right_edge * @count - @total)
}

pub fn Joint.tenths_to_spare(self) -> Int {
  // It's rounded up, by less than a tenth of a millimetre.
  claim (result - 1) * @count < 10 * @slack() <= result * @count

  (10 * @slack()).ceil_div(@count)
}

pub fn weakest_joint(pile: Pile) -> Joint? {
  claim (result is none) == pile.cubes.is_empty()

  // No joint has less to spare, and every higher one has more.
  claim if result is some(joint) { is_weakest(joint, pile, pile.cubes.size) }

  // A pile that stands is never said to have nothing to spare.
  claim if result is some(joint) { joint.tenths_to_spare() > 0 }

  if pile.cubes.is_empty() { return none }
  var weakest = joint_at(pile.cubes, pile.crown, 0)
  for level in 1..pile.cubes.size {
    invariant is_weakest(weakest, pile, level)

    joint = joint_at(pile.cubes, pile.crown, level)
    prove joint.slack() == slack_at(pile, level)
    if joint.slack() * weakest.count > weakest.slack() * joint.count { continue }

    // It has no more to spare than the weakest below it, and so no more than any of them.
    prove every lower in 0..level {
      joint.slack() * (pile.cubes.size - lower) <= slack_at(pile, lower) * joint.count
    } by {
      fractions_keep_order(
        (joint.slack(), joint.count),
        (weakest.slack(), weakest.count),
        (slack_at(pile, lower), pile.cubes.size - lower),
      )
    }

    weakest = joint
  }

  prove is_balanced(pile.cubes, pile.crown, weakest.level, pile.cubes.size)
  weakest
}

// Each pair is a numerator and a denominator.
proof fn fractions_keep_order(low: (Int, Int), middle: (Int, Int), high: (Int, Int)) {
  require low.1 > 0 and middle.1 > 0 and high.1 > 0
  require low.0 * middle.1 <= middle.0 * low.1 and middle.0 * high.1 <= high.0 * middle.1
  claim low.0 * high.1 <= high.0 * low.1
}

pub spec fn is_joint_of(joint: Joint, cubes: [Int], crown: Int) -> Bool {
  level = joint.level
  0 <= level < cubes.size
    and joint.count == cubes.size - level
    and joint.total == cubes[level..].sum()
    and joint.left_edge == (if level == 0 { -crown } else { cubes[level - 1] - 10 })
    and joint.right_edge == (if level == 0 { crown } else { cubes[level - 1] + 10 })
}

// Whether it's the weakest of the pile's joints below `end`, or the highest such.
spec fn is_weakest(joint: Joint, pile: Pile, end: Int) -> Bool {
  is_joint_of(joint, pile.cubes, pile.crown)
    and joint.level < end
    and joint.slack() == slack_at(pile, joint.level)
    and every level in 0..end {
      spec excess = slack_at(pile, level) * joint.count - joint.slack() * (pile.cubes.size - level)
      excess > 0 or (excess == 0 and level <= joint.level)
    }
}

spec fn slack_at(pile: Pile, level: Int) -> Int {
  above = pile.cubes[level..]
  if level == 0 {
    pile.crown * above.size - above.sum().abs()
  } else {
    10 * above.size - (above.sum() - pile.cubes[level - 1] * above.size).abs()
  }
}
