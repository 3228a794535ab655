test "every way to muddle the smith's measures is listed once" {
  // Each count is the product, over the three kinds, of the orders that its measures can be put in.
  (lesson, count) = each(
    (Lesson.first, 2 * 2 * 2),
    (Lesson.twins, 6 * 6 * 6),
    (Lesson.festival, 20 * 20 * 20),
    (Lesson.heirlooms, 12 * 24 * 6),
  )
  muddles = lesson.muddles()
  expect muddles.size == count and Set.of(muddles).size == count
  size = 2 * lesson.pair_count
  for muddle in muddles {
    expect muddle.mouths[..size].sorted() == lesson.measures(:mouth)
    expect muddle.middles[..size].sorted() == lesson.measures(:middle)
    expect muddle.bells[..size].sorted() == lesson.measures(:bell)
  }
}

test "a seed deals one of the listed muddles" (seed: Int) {
  lesson = each(Lesson.first, Lesson.twins)
  expect lesson.muddles().has(lesson.deal(seed))
}

test "mornings differ" {
  expect Set.of(List.filled_by(50, seed => Lesson.twins.deal(seed))).size > 40
}

// Saved mornings and shared links hold only a seed, so these must never change.
test "a seed always deals the same morning" {
  expect Lesson.first.deal(1)
    == Muddle { mouths: [0, 1, 0, 0, 0, 0], middles: [2, 0, 0, 0, 0, 0], bells: [0, 3, 0, 0, 0, 0] }
  expect Lesson.twins.deal(1)
    == Muddle { mouths: [1, 1, 0, 0, 0, 0], middles: [0, 2, 0, 2, 0, 0], bells: [0, 3, 3, 0, 0, 0] }
  expect Lesson.festival.deal(1)
    == Muddle { mouths: [1, 0, 1, 1, 0, 0], middles: [2, 0, 2, 2, 0, 0], bells: [3, 3, 3, 0, 0, 0] }
  expect Lesson.heirlooms.deal(1)
    == Muddle { mouths: [1, 0, 1, 2, 0, 0], middles: [2, 3, 1, 0, 0, 0], bells: [0, 4, 0, 4, 0, 0] }
}

// The help promises this.
test "long and short could always be the other way round" {
  for lesson in Lesson.all {
    for kind in Kind.all {
      measures = lesson.measures(kind)
      longest = measures[measures.size - 1]
      for i, measure in measures.reversed() { expect longest - measure == measures[i] }
    }
  }
}
