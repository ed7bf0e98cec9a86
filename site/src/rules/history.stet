// The night's landings and looks, which are kept for the inquest.
import ./joint { Joint, is_joint_of, joint_at, weakest_joint }
import ./pile { Landing, Pile, Spill }

// `cube` counts from 1 at dusk.
pub type Cause = look | landing(cube: Int, landing: Landing)

// Both piles are as they were just after the event. A look's time is before its cost.
pub data Event { cause: Cause, elapsed_ms: Int, pile: Pile, believed: List<Int> }

pub fn Event.spill(self) -> Spill? {
  if @cause is :landing(_, landing) { landing.spill } else { none }
}

pub fn Event.cubes_lost(self) -> Int { @spill()?.cubes.size else 0 }

// The joint that gave way, or else the one that came nearest.
pub fn Event.marked_joint(self) -> Joint? {
  claim if @spill() is some(fallen) {
    result is some(joint)
      and joint.level == @pile.cubes.size
      and is_joint_of(joint, @pile.cubes + fallen.cubes, @pile.crown)
  } else {
    result == weakest_joint(@pile)
  }

  spill = @spill() else return weakest_joint(@pile)
  joint_at(@pile.cubes + spill.cubes, @pile.crown, @pile.cubes.size)
}

// The position of the landing that lost the most cubes, or the earliest such.
pub fn worst_moment(history: [Event]) -> Int? {
  claim (result is none) == every event in history { event.cubes_lost() == 0 }
  claim if result is some(found) {
    0 <= found < history.size and every i, event in history {
      event.cubes_lost() < history[found].cubes_lost()
        or (event.cubes_lost() == history[found].cubes_lost() and i >= found)
    }
  }

  var worst: Int? = none, most = 0
  for i, event in history {
    invariant if worst is some(found) { 0 <= found < i and history[found].cubes_lost() == most }
    invariant most >= 0 and (worst is none) == (most == 0)

    if event.cubes_lost() > most { (worst, most) = (i, event.cubes_lost()) }
  }

  worst
}
