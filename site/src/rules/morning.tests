// In the first lesson's first morning, the long sections are the moon mouth, which has one finger
// more, the sun middle, which has two, and the moon bell, which has three.

test "a trial cools the tea, but hearing the same two horns again doesn't" {
  var morning = Morning(:first, 1)
  morning.sound(0)
  morning.sound(0)
  for kind in Kind.all { morning.swap(kind, :sun, :moon) }
  morning.sound(0)
  expect morning.clues.map(clue => clue.rings) == [2]
  expect morning.trials_left() == 2
}

test "cold tea gives no more clues, but the horns can still be put right" {
  var morning = Morning(:first, 1)
  for kind in [Kind.middle, Kind.bell, Kind.middle] {
    morning.sound(0)
    morning.swap(kind, :sun, :moon)
  }

  morning.sound(0)
  expect morning.clues.map(clue => clue.rings) == [2, 6, 0]
  morning.lay_out(morning.clues[2].pair)
  morning.greet_sunrise()
  expect morning.is_won()
}

test "nothing changes after sunrise" {
  var morning = Morning(:first, 1)
  expect morning.revealed() is none
  morning.greet_sunrise()
  morning.swap(:mouth, :sun, :moon)
  morning.sound(0)
  expect not morning.is_won() and morning.clues.is_empty()
  expect morning.revealed() == Lesson.first.deal(1)
}
