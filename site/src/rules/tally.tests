import ./helpers { drop_after, land_at, night_of, spend }
import ./motion { step_ms }
import ./night { Intent }

test "a great many thuds count as four, and put a plus after the total" {
  tally = night_of([4, 11, 13, 14]).tally
  expect tally.totals() == "Left 0, right 4, thuds 4+"
  expect tally.latest() == [
    Mark { noise: :scuff, side: :right, thuds: 0 },
    Mark { noise: :scrape, side: :right, thuds: 0 },
    Mark { noise: :click, side: :right, thuds: 0 },
    Mark { noise: :click, side: :right, thuds: 4 },
  ]

  // Six fall together, and then one misses.
  expect night_of([9, 9, 9, 9, 9, 15, -30]).tally.totals() == "Left 1, right 2, thuds 5+"
}

test "a Clack counts for neither side, and thuds that were all counted get no plus" {
  tally = night_of([0, -6, -14, 6, 14]).tally
  expect tally.totals() == "Left 2, right 2, thuds 4"
  expect tally.latest().map(mark => mark.side) == [none, :left, :left, :right, :right]
}

test "the latest six landings are shown, and the totals cover them all" {
  tally = night_of([-30, -15, 0, 1, -2, 4, 16, 30]).tally
  expect tally.latest().map(mark => mark.noise) == Noise.all
  expect tally.totals() == "Left 3, right 4, thuds 4"
}

test "nights that sounded the same have the same tally" {
  expect night_of([3, 9]).tally == night_of([5, 14]).tally
}

test "the tally lasts through a look, hears a cube land, and empties as the wombat turns away" {
  var night = night_of([3])
  drop_after(edit night, shuffle_ms: 3000)
  night.look()
  expect night.tally.totals() == "Left 0, right 1, thuds 0"
  spend(edit night, 2000, Intent { shuffle: :left })
  spend(edit night, 5000)
  expect night.tally.totals() == "Left 0, right 2, thuds 1"

  spend(edit night, step_ms, Intent { shuffle: :left })
  expect night.tally == Tally {}
  land_at(edit night, 1)
  expect night.tally.totals() == "Left 1, right 0, thuds 0"
}
