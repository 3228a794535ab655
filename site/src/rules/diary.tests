fn twins(number: MorningNumber) -> MorningId { MorningId { lesson: :twins, number } }

fn make(edit diary: Diary, id: MorningId, move: Move) {
  seen = diary.entry(id).moves
  is_made = diary.add_move(id, seen, move)
  expect is_made
}

test "a lesson goes on from its unfinished morning, or else from a fresh one" {
  var diary = Diary {}
  make(edit diary, twins(1), :greet_sunrise)
  make(edit diary, twins(40), :sound(0))
  expect (diary.next(:twins), diary.fresh(:twins)) == (twins(40), twins(2))
  expect diary.next(:first) == MorningId { lesson: :first, number: 1 }
  make(edit diary, twins(40), :greet_sunrise)
  expect diary.next(:twins) == twins(2)
}

test "the morning that was touched longest ago is forgotten, but not its win" {
  var diary = Diary {}
  diary.record_win(twins(2))
  for number in 1..=100 { make(edit diary, twins(number), :sound(0)) }

  for number in [1, 101] { make(edit diary, twins(number), :sound(1)) }

  expect diary.entry(twins(1)).moves == [:sound(0), :sound(1)]
  expect diary.entry(twins(2)).moves.is_empty()
  expect diary.wins(:twins) == 1 and diary.fresh(:twins) == twins(102)
}

test "any moves at all can be played again" (moves: List<Move>) {
  morning = replay(Morning(:twins, 1), moves)
  expect morning.is_over == moves.has(:greet_sunrise)
}
