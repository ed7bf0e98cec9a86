import ./helpers { land_at, night_of, spend }
import ./night { Intent }

fn words(night: Night, best: Best) -> Text? { tag_for(night, best)?.words() }

test "the tag counts the cubes that would stand higher than the line" {
  expect words(Night(:loaf), 60) == "Best 60 mm: 4 more"
  expect words(night_of([0, 1, -1]), 60) == "Best 60 mm: 1 more"
  expect words(night_of([0, 1, -1]), 59) == "Best 59 mm: beaten"
  expect words(night_of([0, 1, -1, 0, 1, 0]), 60) == "Best 60 mm: beaten"
  expect words(night_of([0, 1, -1, 0, 1, 0]), 600) == "Best 600 mm: 25 more"
  expect tag_for(Night(:loaf), none) is none
}

test "an unseen collapse reaches the tag only with a look, or the end of the night" {
  var night = night_of([4, 11, 13, 14])
  expect night.world.pile.cubes.is_empty()
  expect tag_for(night, 60) == Tag { best: 60, more: 0, is_checked: false }

  var seen = copy night
  seen.look()
  expect tag_for(seen, 60) == Tag { best: 60, more: 4, is_checked: true }
  spend(edit seen, 2500, Intent { shuffle: :left })
  land_at(edit seen, -40)
  expect tag_for(seen, 60) == Tag { best: 60, more: 3, is_checked: false }

  while not night.is_over() {
    expect words(night, 60) == "Best 60 mm: beaten"
    spend(edit night, 5)
  }

  expect tag_for(night, 60) == Tag { best: 60, more: 4, is_checked: true }
  expect announcement(inspect(night), 60) is none
}
