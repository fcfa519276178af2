const tiny: Legs = Body.tiny.legs
const lanky: Legs = Body.lanky.legs

test "a gymnast's effort in a goalkeeper's legs goes long and to her left" {
  expect misjudge(Spot { x: 160 }, tiny, lanky) == Spot { x: 250, y: -50 }
  expect misjudge(Spot { y: 160 }, tiny, lanky) == Spot { x: 50, y: 250 }
  expect misjudge(Spot { x: -160 }, tiny, lanky) == Spot { x: -250, y: 50 }
}

test "a goalkeeper's effort in a gymnast's legs falls short and to her right" {
  expect misjudge(Spot { x: 250 }, lanky, tiny) == Spot { x: 160, y: 32 }
}

test "a landing closes a fifth of the gap" {
  expect learn(tiny, lanky) == Legs { strength: 356, pull: 40 }
  expect learn(lanky, tiny) == Legs { strength: 464, pull: 160 }
}

test "with practice, any habit comes to fit any legs exactly" (first: Legs, body: Body) {
  var habit = first
  for _ in 0..25 { habit = learn(habit, body.legs) }
  expect habit == body.legs
}

test "a slanting jump goes wrong in both of its directions" {
  // It's stretched to (250, 150), and then thrown a fifth of that to her left.
  expect misjudge(Spot { x: 160, y: 96 }, tiny, lanky) == Spot { x: 280, y: 100 }
  expect misjudge(Spot { x: -250, y: -125 }, lanky, tiny) == Spot { x: -144, y: -112 }
}
