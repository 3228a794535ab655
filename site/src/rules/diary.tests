fn twins(number: MorningNumber) -> MorningId { MorningId { lesson: :twins, number } }

test "a lesson goes on from its unfinished morning, or else from a fresh one" {
  var diary = Diary {}
  diary.write(twins(1), entry => entry.moves.push(:greet_sunrise))
  diary.write(twins(40), entry => entry.moves.push(:sound(0)))
  expect (diary.next(:twins), diary.fresh(:twins)) == (twins(40), twins(2))
  expect diary.next(:first) == MorningId { lesson: :first, number: 1 }
  diary.write(twins(40), entry => entry.moves.push(:greet_sunrise))
  expect diary.next(:twins) == twins(2)
}

test "the morning that was touched longest ago is forgotten, but not its win" {
  var diary = Diary {}
  diary.record_win(twins(2))
  for number in 1..=100 {
    diary.write(twins(number), entry => entry.moves.push(:sound(0)))
  }

  for number in [1, 101] {
    diary.write(twins(number), entry => entry.moves.push(:sound(1)))
  }

  expect diary.entry(twins(1)).moves == [:sound(0), :sound(1)]
  expect diary.entry(twins(2)).moves.is_empty()
  expect diary.wins(:twins) == 1 and diary.fresh(:twins) == twins(102)
}

test "any moves at all can be played again" (moves: List<Move>) {
  morning = replay(Morning(:twins, 1), moves)
  expect morning.is_over == moves.has(:greet_sunrise)
}
