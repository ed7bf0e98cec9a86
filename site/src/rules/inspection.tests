import ./helpers { drop_after, spend }

test "the inspector measures what's there, and notes what was believed" {
  var night = Night(:loaf)
  drop_after(edit night, shuffle_ms: 1100)
  drop_after(edit night, shuffle_ms: 3000)
  drop_after(edit night, shuffle_ms: 3000)
  spend(edit night, 1000)
  expect inspect(night) is Report { height: 20, standing: 1, believed: 3, fallen: 2, looks: 0, .. }
}

test "the remark suits the night" {
  tidy = Report { height: 160, standing: 8, believed: 8, fallen: 0, lean: 0, looks: 0 }
  expect tidy.remark() == "Never looked once. I suspect a mirror."
  expect Report { ..tidy, looks: 1 }.remark().starts_with("I have seen taller.")
  expect Report { ..tidy, looks: 6 }.remark().ends_with("which end does the work.")
  expect Report { ..tidy, lean: -9 }.remark() == "Nobody is to breathe near it."
  expect Report { ..tidy, fallen: 9, believed: 17 }.remark() == "More of a patio, really."
  expect Report { ..tidy, fallen: 11, believed: 19 }.remark().ends_with("conceptual.")
}

test "a pile of 18 or more is remarked on by its height, its looks and its lean" {
  tall = Report { height: 360, standing: 18, believed: 18, fallen: 0, lean: 8, looks: 1 }
  expect Report { ..tall, standing: 17 }.remark().starts_with("I have seen taller.")
  expect tall.remark().starts_with("I was obliged to tilt my head.")
  expect Report { ..tall, standing: 23, believed: 23, looks: 3 }.remark() == tall.remark()
  expect Report { ..tall, looks: 0 }.remark().ends_with("ought to see it some time.")
  expect Report { ..tall, looks: 4 }.remark().ends_with("inspected already.")
  expect Report { ..tall, lean: -9 }.remark().ends_with("on its way somewhere.")

  towering = Report { ..tall, height: 480, standing: 24, believed: 24 }
  expect towering.remark().ends_with("for the owls.")
  expect Report { ..towering, looks: 0 }.remark().ends_with("no form for this.")
  expect Report { ..towering, lean: 9 }.remark().ends_with("from a safe distance.")
}
