import random
import ./by_hand { can_win_in_all, fitting, not_matched_at_first, sound_at_random, sound_horns }
import ./horns { Charm, Muddle }
import ./lessons { Lesson }

test "there's no looking back before sunrise" { expect look_back(Morning(:twins, 1)) is none }

// So `look_back` needn't ask that of an empty cloth.
test "the measures alone are never enough" {
  lesson = each(Lesson.all)
  expect not can_win_in_all(Charm.all[..2 * lesson.pair_count], lesson.muddles(), [])
}

test "if the cloth made no horns certain, he shows some that would have been a sure win" {
  var morning = Morning(:twins, 1)
  sound_horns(edit morning, "sun-sun-sun", "moon-drop-leaf")
  sound_horns(edit morning, "sun-moon-moon", "leaf-leaf-drop")
  morning.greet_sunrise()
  seen = look_back(morning) else panic("the sun is up")
  expect seen.enough_after is none and seen.certainty == :sure
}

fn check_hindsight(morning: Morning, all: [Muddle]) {
  seen = look_back(morning) else panic("the sun is up")
  measured = morning.revealed() else panic("the sun is up")
  charms = Charm.all[..2 * morning.lesson.pair_count]
  stages = List.filled_by(morning.clues.size + 1, n => fitting(all, morning.clues[..n]))
  expect seen.counts == stages.map(stage => Int(stage.size))
  expect seen.enough_after
    == stages.find_where(stage => can_win_in_all(charms, stage, [])).map(n => Int(n))

  left = stages[morning.clues.size]
  dealable = not_matched_at_first(left, morning.lesson.pair_count)
  losses = left.filter(muddle => seen.winner.pairs().any(pair => muddle.rings(pair) > 0))
  expect not losses.has(measured)
  expect (seen.certainty == :certain) == losses.is_empty()
  expect (seen.certainty == :lucky) == losses.any(muddle => dealable.has(muddle))
  if morning.is_won() {
    expect seen.winner == morning.roof
  } else {
    expect (seen.certainty == :certain) == can_win_in_all(charms, left, [])
    expect (seen.certainty != :lucky) == can_win_in_all(charms, dealable, [])
  }
}

test "looking back agrees with a plain search, whenever the morning ends, won or lost" (seed: Int) {
  set_time_limit(120s)
  lesson = each(Lesson.all)
  all = lesson.muddles()
  var morning = Morning(lesson, seed), rng = random.new(seed)
  for _ in 0..rng.below(lesson.trials + 1) { sound_at_random(edit morning, edit rng) }
  if rng.below(2) == 0 {
    winner = winning_roof(morning.roof, [lesson.deal(seed)]) else panic("it can't be won")
    for pair in winner.pairs() { morning.lay_out(pair) }
  }

  morning.greet_sunrise()
  check_hindsight(morning, all)
}
