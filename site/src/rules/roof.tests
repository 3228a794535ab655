test "a swap moves two sections and no others" {
  var roof = Roof(2)
  roof.swap(:middle, :sun, :leaf)
  expect roof.horns.map(horn => horn.middle) == [:leaf, :moon, :sun, :drop]
  expect roof.horns.map(horn => horn.mouth) == [:sun, :moon, :leaf, :drop]
  expect roof.horns.map(horn => horn.bell) == [:sun, :moon, :leaf, :drop]
}

test "a section from a larger morning can't be swapped in" {
  var roof = Roof(2)
  roof.swap(:bell, :sun, :peak)
  expect roof == Roof(2)
}

test "any two horns can be laid out on any mat" (swaps: List<(Kind, Charm, Charm)>) {
  var shuffled = Roof(3), roof = Roof(3)
  for (kind, first, second) in swaps { shuffled.swap(kind, first, second) }
  mat = each(0..3)
  roof.lay_out(mat, shuffled.pair(1))
  expect roof.pair(mat) == shuffled.pair(1)
  expect roof.nearest_mat(shuffled.pair(1).flipped()) == mat
}

test "laying out a pair leaves alone a mat that has none of its sections" {
  var wanted = Roof(3), roof = Roof(3)
  wanted.swap(:bell, :leaf, :peak)
  roof.lay_out(roof.nearest_mat(wanted.pair(2)), wanted.pair(2))
  expect roof == wanted
}
