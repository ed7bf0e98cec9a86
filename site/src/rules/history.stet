// The night's landings and looks, which are kept for the inquest.
import ./pile { Landing, Pile }

// `cube` counts from 1 at dusk.
pub type Cause = look | landing(cube: Int, landing: Landing)

// Both piles are as they were just after the event. A look's time is before its cost.
pub data Event { cause: Cause, elapsed_ms: Int, pile: Pile, believed: List<Int> }

pub fn Event.cubes_lost(self) -> Int {
  if @cause is :landing(_, landing) { landing.cubes_lost() } else { 0 }
}

// The position of the landing that lost the most cubes, or the earliest such.
pub fn worst_moment(history: [Event]) -> Int? {
  claim (result is none) == every event in history { event.cubes_lost() == 0 }
  claim if result is some(found) {
    0 <= found < history.size and every i, event in history {
      event.cubes_lost() < history[found].cubes_lost()
        or (event.cubes_lost() == history[found].cubes_lost() and i >= found)
    }
  }

  var worst: Int? = none, most = 0
  for i, event in history {
    if event.cubes_lost() > most { (worst, most) = (i, event.cubes_lost()) }
  }

  worst
}
