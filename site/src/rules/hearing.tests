import ./pile { Spill }

test "a caption says which way, and roughly how far" {
  expect [0, -1, 2, -3, 5, 6, -9, 10, -19, 20].map(error => caption(Landing { error })) == [
    "Clack, dead centre.",
    "Click, a whisker to the left.",
    "Click, a whisker to the right.",
    "Scuff, a little to the left.",
    "Scuff, a little to the right.",
    "Scrape, well to the right.",
    "Scrape, well to the left.",
    "Clonk, over the edge to the right.",
    "Clonk, over the edge to the left.",
    "Whiff, wide to the right.",
  ]
}

test "a caption begins with the word that's printed on the picture" (error: i8) {
  expect caption(Landing { error }).starts_with(noise_of(Int(error).abs()).word)
}

test "a sound follows the error, even if the pile falls the other way" {
  landing = Landing { error: -1, spill: Spill { cubes: [6, 13, 12], side: :right } }
  expect sound_of(landing)
    == Sound { pan: -85, first_pitch: 520, last_pitch: 430, ms: 130, thuds: 3 }
  expect aftermath(landing.cubes_lost()) == "Then three thuds."
}

test aftermath {
  0 => ""
  1 => "Then a thud."
  2 => "Then two thuds."
  3 => "Then three thuds."
  4 => "Then a great many thuds."
}
