import ../hint_words { describe }
import ./hints { hints }

// In the first lesson's first morning, the long sections are the moon mouth, which has one finger
// more, the sun middle, which has two, and the moon bell, which has three.

test "a trial cools the tea, but hearing the same two horns again doesn't" {
  var morning = Morning(:first, 1)
  morning.sound(0)
  morning.sound(0)
  for kind in Kind.all { morning.swap(kind, :sun, :moon) }
  morning.sound(0)
  expect morning.clues.map(clue => clue.rings) == [2]
  expect morning.trials_left() == 2
}

test "cold tea gives no more clues, but the horns can still be put right" {
  var morning = Morning(:first, 1)
  for kind in [Kind.middle, Kind.bell, Kind.middle] {
    morning.sound(0)
    morning.swap(kind, :sun, :moon)
  }

  morning.sound(0)
  expect morning.clues.map(clue => clue.rings) == [2, 6, 0]
  morning.lay_out(morning.clues[2].pair)
  morning.greet_sunrise()
  expect morning.is_won()
}

test "nothing changes after sunrise" {
  var morning = Morning(:first, 1)
  expect morning.revealed() is none
  morning.greet_sunrise()
  morning.swap(:mouth, :sun, :moon)
  morning.sound(0)
  expect not morning.is_won() and morning.clues.is_empty()
  expect morning.revealed() == Lesson.first.deal(1)
}

// Does what the plainest hint says in each of `mornings`, which have had the same clues so far,
// until all are won. Returns the most trials that any of them took.
fn follow_hints(take mornings: List<Morning>) -> Int {
  (lesson, trials) = (mornings[0].lesson, mornings[0].clues.size)
  hint = hints(lesson, mornings[0].clues).last() else panic("he has nothing to say")
  for edit morning in mornings {
    for pair in hint.pairs() { morning.lay_out(pair) }
  }

  if describe(hint).ends_with("without another trial.") {
    for edit morning in mornings {
      morning.greet_sunrise()
      expect morning.is_won()
    }

    return trials
  }

  expect describe(hint).starts_with("Try ") and hint.pairs().size == 1
  var by_rings = Map<Int, List<Morning>>()
  for edit morning in mornings {
    morning.sound(morning.roof.pairs().find(hint.pairs()[0]) else panic("it wasn't laid out"))
    expect morning.clues.size == trials + 1
    by_rings.get_or_insert(morning.clues[trials].rings, []).push(morning)
  }

  var longest = 0
  for _, alike in by_rings { longest = max(longest, follow_hints(alike)) }
  longest
}

test "following the hints wins every morning that could be dealt" {
  set_time_limit(300s)
  (lesson, longest) =
    each((Lesson.first, 1), (Lesson.twins, 4), (Lesson.festival, 7), (Lesson.heirlooms, 5))
  start = Morning(lesson, 1)
  expect follow_hints(lesson.muddles().map(muddle => Morning { ..start, muddle })) == longest
}

test "a deck deals the morning that its lesson does" (seed: Int) {
  lesson = each(Lesson.all)
  expect Morning.from_deck(Deck(lesson), seed) == Morning(lesson, seed)
}
