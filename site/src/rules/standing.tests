import random
import ./by_hand { fitting, sound_at_random, sound_horns }
import ./lessons { Lesson }
import ./morning { Morning }

fn as_it_stands(morning: Morning) -> Standing {
  standing_of(Deck(morning.lesson), morning.roof, morning.clues, morning.revealed())
}

fn known(morning: Morning) -> (Int, Bool) {
  found = as_it_stands(morning)
  (found.matching, found.is_settled)
}

test "a pair that matches isn't counted until the cloth or the sunrise shows it" {
  // Only the third pair matches.
  var morning = Morning(:festival, 1)
  expect known(morning) == (0, false)
  var at_sunrise = copy morning
  at_sunrise.greet_sunrise()
  expect as_it_stands(at_sunrise)
    == Standing { outcome: :lost, trials: 0, matching: 1, is_settled: true }

  morning.sound(2)
  expect known(morning) == (1, false)
  for mat in [0, 1, 2] { morning.sound(mat) }
  expect as_it_stands(morning)
    == Standing { outcome: :unfinished, trials: 3, matching: 1, is_settled: true }
}

test "horns that the cloth makes certain are counted, though they were never sounded" {
  var morning = Morning(:first, 1)
  morning.sound(0)
  expect known(morning) == (0, true)
  morning.swap(:mouth, :sun, :moon)
  expect known(morning) == (1, true)
}

fn equal_pairs(roof: Roof, muddle: Muddle) -> Int {
  roof.horns.chunks(2).list().count(horns => muddle.length(horns[0]) == muddle.length(horns[1]))
}

test "a standing agrees with a plain search before sunrise, and with the lengths after" (
  seed: Int,
) {
  set_time_limit(120s)
  lesson = each(Lesson.all)
  var morning = Morning(lesson, seed), rng = random.new(seed)
  trials = rng.below(lesson.trials + 1)
  for _ in 0..trials { sound_at_random(edit morning, edit rng) }
  if rng.below(2) == 0 { morning.swap(:bell, :sun, :moon) }

  counts = fitting(lesson.muddles(), morning.clues)
    .map(muddle => equal_pairs(morning.roof, muddle))
    .sorted()
  expect as_it_stands(morning) == Standing {
    outcome: :unfinished,
    trials,
    matching: counts[0],
    is_settled: Set.of(counts).size == 1,
  }

  morning.greet_sunrise()
  matching = equal_pairs(morning.roof, lesson.deal(seed))
  outcome: Outcome = if matching == lesson.pair_count { :won } else { :lost }
  expect as_it_stands(morning) == Standing { outcome, trials, matching, is_settled: true }
}
