import ./helpers { drop_after, spend }

test "the inspector measures what's there, and notes what was believed" {
  var night = Night(:loaf)
  drop_after(edit night, shuffle_ms: 1100)
  drop_after(edit night, shuffle_ms: 3000)
  drop_after(edit night, shuffle_ms: 3000)
  spend(edit night, 1000)
  expect inspect(night) is Report { height: 20, standing: 1, believed: 3, fallen: 2, looks: 0, .. }
}

test "the remark suits the night" {
  tidy = Report { height: 160, standing: 8, believed: 8, fallen: 0, lean: 0, looks: 0 }
  expect tidy.remark() == "Never looked once. I suspect a mirror."
  expect Report { ..tidy, looks: 1 }.remark().starts_with("I have seen taller.")
  expect Report { ..tidy, looks: 6 }.remark().ends_with("which end does the work.")
  expect Report { ..tidy, lean: -9 }.remark() == "Nobody is to breathe near it."
  expect Report { ..tidy, fallen: 9, believed: 17 }.remark() == "More of a patio, really."
  expect Report { ..tidy, fallen: 11, believed: 19 }.remark().ends_with("conceptual.")
}
