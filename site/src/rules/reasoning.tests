// Follows the advice through every answer that the tea could give, and checks each ending.
// Returns the most trials that any of the muddles takes.
fn longest_path(lesson: Lesson, muddles: [Muddle]) -> Int {
  match advise(lesson, muddles) {
    :finish(roof) => {
      expect roof.pair_count() == lesson.pair_count
      for pair in roof.pairs() {
        expect muddles.all(muddle => muddle.length(pair.upper) == muddle.length(pair.lower))
      }

      0
    }
    :sound(pair) => {
      var longest = 0
      for rings in Set.of(muddles.map(muddle => muddle.rings(pair))) {
        left = those_that_fit(muddles, [Clue { pair, rings }])
        expect left.size < muddles.size
        longest = max(longest, longest_path(lesson, left))
      }

      1 + longest
    }
  }
}

test "every muddle there is can be reasoned out before the tea cools" {
  set_time_limit(120s)
  (lesson, longest) =
    each((Lesson.first, 1), (Lesson.twins, 4), (Lesson.festival, 7), (Lesson.heirlooms, 5))
  expect longest_path(lesson, lesson.muddles()) == longest

  // A person gets at least twice as many trials as the advice needs.
  expect 2 * longest <= lesson.trials
}
