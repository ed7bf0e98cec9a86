// What has been heard since the wombat last turned away. It holds no more than the captions told.
import ./hearing { Noise, aftermath, caption, noise_of, side_of }
import ./pile { Landing, Side }

pub const marks_shown = 6

// The captions count no further than this.
const a_great_many = 4
pub type Thuds = Int where 0 <= it <= a_great_many

pub data Mark { noise: Noise, side: Side?, thuds: Thuds }

pub fn mark_of(landing: Landing) -> Mark {
  claim (result.side == :left) == caption(landing).ends_with("left.")
  claim (result.side == :right) == caption(landing).ends_with("right.")
  claim caption(landing).starts_with(result.noise.word)
  claim aftermath(result.thuds) == aftermath(landing.cubes_lost())

  Mark {
    noise: noise_of(landing.error.abs()),
    side: side_of(landing.error),
    thuds: min(landing.cubes_lost(), a_great_many),
  }
}

// No mark tells two landings apart that their captions didn't.
pub proof fn marks_give_nothing_away(first: Landing, second: Landing) {
  require caption(first) == caption(second)
  require aftermath(first.cubes_lost()) == aftermath(second.cubes_lost())
  claim mark_of(first) == mark_of(second)
}

// This has a mark for every landing, oldest first.
pub data Tally { marks: List<Mark> = [] }

pub fn Tally.latest(self) -> List<Mark> {
  claim result == if @marks.size <= 6 { @marks[..] } else { @marks[@marks.size - 6..] }

  @marks[max(@marks.size - marks_shown, 0)..]
}

pub fn Tally.totals(self) -> Text {
  left = @marks.count(mark => mark.side == :left)
  right = @marks.count(mark => mark.side == :right)
  thuds = @marks.sum(mark => Int(mark.thuds))
  plus = if @marks.any(mark => mark.thuds == a_great_many) { "+" } else { "" }
  "Left {left}, right {right}, thuds {thuds}{plus}"
}
