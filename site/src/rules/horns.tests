const muddle = Muddle {
  mouths: [0, 1, 0, 0, 0, 0],
  middles: [2, 0, 0, 0, 0, 0],
  bells: [0, 3, 0, 0, 0, 0],
}

const suns = Horn { mouth: :sun, middle: :sun, bell: :sun }
const moons = Horn { mouth: :moon, middle: :moon, bell: :moon }

test "the rings count the fingers between two horns, whichever is longer" {
  expect (muddle.length(suns), muddle.length(moons)) == (2, 4)
  expect muddle.rings(Pair { upper: suns, lower: moons }) == 2
  expect muddle.rings(Pair { upper: moons, lower: suns }) == 2
}

test "horns agree when their totals do, even if no two sections are alike" {
  pair = Pair { upper: suns.fitted(:mouth, :moon), lower: moons.fitted(:mouth, :sun) }
  expect muddle.rings(pair) == 0
}

// The hints' tests take these names on trust.
test "a horn is named from its mouth to its bell, and the upper one comes first" {
  pair = Pair { upper: suns.fitted(:mouth, :leaf).fitted(:bell, :drop), lower: moons }
  expect pair.name() == "leaf-sun-drop with moon-moon-moon"
}
