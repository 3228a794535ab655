import ./roof { Roof }

fn opening(rings: Int) -> Clue { Clue { pair: Roof(1).pair(0), rings } }

test "the first hint gives the ways that the rings could have been made" {
  (lesson, rings, meaning) = each(
    (
      Lesson.first,
      2,
      "can mean only one thing: 3 from the bells, plus 1 from the mouths, less 2 from the middles.",
    ),
    (Lesson.twins, 5, "can mean only one thing: 3 from the bells, plus 2 from the middles."),
    (
      Lesson.twins,
      3,
      "could mean 3 from the bells; or 2 from the middles, plus 1 from the mouths.",
    ),
    (
      Lesson.twins,
      0,
      "could mean that each section lay beside its twin; or 3 from the bells, less 1 from the mouths, less 2 from the middles.",
    ),
  )
  expect hints(lesson, [opening(rings)])[0].words == "The last medallion {meaning}"
}

test "a long list of patterns is cut short, and says so" {
  expect hints(:heirlooms, [opening(1)])[0].words.ends_with("; and there are other ways.")
}

test "the second hint says what's certain, if anything is" {
  expect hints(:twins, [opening(5)])[1].words
    == "This much is certain. The sun and moon mouths are the same length. The sun and moon middles are 2 fingers apart. The sun and moon bells are 3 fingers apart."
  expect hints(:twins, [opening(3)]).size == 2
}

test "when the tea is cold, he asks for no more trials, and owns up to a guess" {
  muddles = possible(Lesson.twins.muddles(), [opening(3)])
  hint = next_step(:twins, muddles, false)
  expect hint.words.ends_with("only a guess.") and hint.pairs.size == 2
  expect muddles.any(muddle => hint.pairs.all(pair => muddle.rings(pair) == 0))
  expect hints(:twins, List.filled(8, opening(3))).last() == hint
}

test "the plainest hint names the horns that it points at" {
  hint = hints(:first, [])[1]
  expect hint.words == "Try {hint.pairs[0].name()}. Those two would tell us a good deal."
}

test "he'd sooner tell what the last clue added than what was known before it" {
  var roof = Roof(2)
  roof.swap(:bell, :sun, :leaf)
  certain = hints(:twins, [opening(5), Clue { pair: roof.pair(0), rings: 2 }])[1]
  expect certain.words.ends_with("The sun and drop bells are the same length.")
}
