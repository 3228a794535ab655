import random
import ./by_hand {
  Way, either_way_round, fitting, gap, pair_named, sound_at_random, sound_horns, ways_of,
}

test "before any trial, the measures settle two bells but not the pair" {
  expect answer(:first, [], :sections(:bell, :sun, :moon)) == :certain(3, [])
  expect answer(:first, [], :pair(pair_named("sun-sun-sun", "moon-moon-moon")))
    == :one_of([0, 2, 4, 6])
}

test "of two reasons that end with the same medallion, the last but one decides" {
  var morning = Morning(:twins, 1)
  sound_horns(edit morning, "sun-sun-sun", "moon-moon-moon")
  sound_horns(edit morning, "leaf-leaf-leaf", "drop-drop-drop")
  sound_horns(edit morning, "moon-sun-sun", "sun-moon-moon")
  sound_horns(edit morning, "sun-sun-sun", "leaf-moon-leaf")
  middles = Question.sections(:middle, :sun, :leaf)
  expect answer(:twins, morning.clues, middles) == :certain(0, [0, 1, 3])

  // The last three would have done as well.
  expect answer(:twins, morning.clues[1..], middles) == :certain(0, [0, 1, 2])
}

// The rest of this file works each answer out by trying every set of medallions. A set is a number,
// with a bit for each medallion. So of two sets, the smaller number has the earlier last medallion,
// or else the earlier last but one, and so on.

fn measure(question: Question, muddle: Muddle) -> Int {
  match question {
    :sections(kind, first, second) => gap(muddle, kind, first, second).abs()
    :pair(pair) => (muddle.length(pair.upper) - muddle.length(pair.lower)).abs()
  }
}

fn places_in(set: Int) -> List<Int> {
  List.filled_by(14, place => place).filter(place => (set >> place) % 2 == 1)
}

fn contradicting(muddle: Muddle, clues: [Clue]) -> Int {
  var set = 0
  for place, clue in clues {
    if muddle.rings(clue.pair) != clue.rings { set += 1 << place }
  }

  set
}

fn plain_answer(all: [Muddle], clues: [Clue], question: Question) -> Answer {
  left = fitting(all, clues)
  values =
    List.filled_by(13, n => n).filter(n => left.any(muddle => measure(question, muddle) == n))
  if values.size > 1 { return :one_of(values) }
  wrong = all.filter(muddle => measure(question, muddle) != values[0])
  objections = Set.of(wrong.map(muddle => contradicting(muddle, clues)))
  enough = List
    .filled_by(1 << clues.size, set => set)
    .filter(set => objections.all(objection => (objection & set) != 0))
  best = enough.min_by(set => (set.count_ones(), set)) else panic("nothing is enough")
  :certain(values[0], places_in(best))
}

fn as_way(shares: [Share]) -> Way {
  var way = [0, 0, 0]
  for share in shares { way[Int(share.kind)] += share.rings }
  way
}

fn check_answer(morning: Morning, all: [Muddle], question: Question) {
  given = answer(morning.lesson, morning.clues, question)
  expect given == plain_answer(all, morning.clues, question)
  :certain(_, reason) = given else return
  cited = reason.map(place => morning.clues[place])
  steps = explain(morning.lesson, morning.clues, reason)
  expect steps.map(step => step.place) == reason and steps.map(step => step.clue) == cited
  for i, step in steps {
    ways = ways_of(step.clue.pair, fitting(all, cited[..=i]))
    expect step.ways.size == ways.size
    expect Set.of(step.ways.map(way => either_way_round(as_way(way)))) == ways
    expect step.ways.all(way => as_way(way).sum() == step.clue.rings)
  }
}

test "his answers, reasons and ways are those of a plain search, however the tea is spent" (
  seed: Int,
) {
  set_time_limit(120s)
  lesson = each(Lesson.all)
  all = lesson.muddles()
  var morning = Morning(lesson, seed), rng = random.new(seed)
  while morning.trials_left() > 0 {
    sound_at_random(edit morning, edit rng)
    var charms: List<Charm> = Charm.all[..2 * lesson.pair_count]
    rng.shuffle(edit charms)
    kind = Kind.all[rng.below(3)]
    check_answer(morning, all, :sections(kind, charms[0], charms[1]))
    morning.swap(kind, charms[0], charms[1])
    check_answer(morning, all, :pair(morning.roof.pair(rng.below(lesson.pair_count))))
  }
}

// A search for the festival's hardest question came up with this one.
test "a reason can take ten medallions" {
  var morning = Morning(:festival, 1)
  for (upper, lower) in [
    ("sun-peak-peak", "star-sun-star"),
    ("peak-star-moon", "sun-peak-leaf"),
    ("leaf-moon-leaf", "peak-sun-moon"),
    ("sun-moon-sun", "moon-sun-star"),
    ("sun-peak-star", "peak-sun-drop"),
    ("peak-sun-leaf", "sun-peak-moon"),
    ("sun-leaf-leaf", "peak-sun-moon"),
    ("moon-sun-moon", "leaf-leaf-leaf"),
    ("star-peak-moon", "drop-moon-leaf"),
    ("sun-leaf-moon", "peak-sun-leaf"),
    ("peak-star-leaf", "sun-peak-moon"),
    ("sun-peak-moon", "peak-moon-leaf"),
    ("sun-leaf-leaf", "peak-drop-moon"),
    ("sun-drop-moon", "peak-leaf-leaf"),
  ] {
    sound_horns(edit morning, upper, lower)
  }

  question = Question.pair(pair_named("sun-sun-sun", "star-star-star"))
  expect answer(:festival, morning.clues, question)
    == :certain(6, [0, 1, 2, 3, 4, 6, 8, 11, 12, 13])
  check_answer(morning, Lesson.festival.muddles(), question)
}
