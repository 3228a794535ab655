import random
import ../hint_words { describe, describe_fact }
import ./by_hand {
  Way, can_win_in_all, either_way_round, fitting, gap, not_matched_at_first, sound_at_random,
  sound_horns, ways_of,
}
import ./roof { Roof }

fn opening(rings: Int) -> Clue { Clue { pair: Roof(1).pair(0), rings } }

fn spoken(hint: Hint) -> Text {
  sentences = if hint is :facts(told) { told.map(describe_fact) } else { [] }
  ([describe(hint)] + sentences).join(" ")
}

test "the first hint gives the ways that the rings could have been made" {
  (lesson, rings, meaning) = each(
    (
      Lesson.first,
      2,
      "can mean only one thing: 3 from the bells, plus 1 from the mouths, less 2 from the middles.",
    ),
    (Lesson.twins, 5, "can mean only one thing: 3 from the bells, plus 2 from the middles."),
    (
      Lesson.twins,
      3,
      "could mean 3 from the bells; or 2 from the middles, plus 1 from the mouths.",
    ),
    (
      Lesson.twins,
      0,
      "could mean that each section lay beside its twin; or 3 from the bells, less 1 from the mouths, less 2 from the middles.",
    ),
  )
  expect describe(hints(lesson, [opening(rings)])[0]) == "The last medallion {meaning}"
}

test "a long list of patterns is cut short, and says so" {
  expect describe(hints(:heirlooms, [opening(1)])[0]).ends_with("; and there are other ways.")
}

test "the second hint says what's certain, if anything is" {
  expect spoken(hints(:twins, [opening(5)])[1])
    == "This much is certain. The sun and moon mouths are the same length. The sun and moon middles are 2 fingers apart. The sun and moon bells are 3 fingers apart."
  expect hints(:twins, [opening(3)]).size == 2
}

test "when the tea is cold, he asks for no more trials, and owns up to a guess" {
  muddles = fitting(Lesson.twins.muddles(), [opening(3)])
  hint = next_step(Evidence(:twins, [opening(3)]), false)
  expect describe(hint).ends_with("only a guess.") and hint.pairs().size == 2
  expect muddles.any(muddle => hint.pairs().all(pair => muddle.rings(pair) == 0))
  expect hints(:twins, List.filled(8, opening(3))).last() == hint
}

test "he asks for a spare trial, rather than rely on no morning beginning matched" {
  var morning = Morning(:twins, 1)
  sound_horns(edit morning, "sun-sun-sun", "moon-drop-leaf")
  sound_horns(edit morning, "sun-moon-moon", "leaf-leaf-drop")
  expect morning.clues.map(clue => clue.rings) == [5, 6]
  expect hints(:twins, morning.clues).last().map(hint => describe(hint))
    == "Try sun-sun-sun with moon-moon-moon. Those two would tell us a good deal."
}

test "he never offers the horns as they were found, which always lose" {
  var morning = Morning(:twins, 2)
  for (upper, lower) in [
    ("moon-leaf-drop", "sun-moon-leaf"),
    ("moon-drop-drop", "sun-moon-leaf"),
    ("moon-drop-drop", "sun-sun-leaf"),
    ("sun-drop-drop", "leaf-sun-leaf"),
    ("sun-drop-drop", "leaf-moon-leaf"),
    ("leaf-sun-drop", "sun-leaf-moon"),
    ("moon-sun-moon", "leaf-moon-leaf"),
    ("drop-sun-leaf", "moon-leaf-drop"),
  ] {
    sound_horns(edit morning, upper, lower)
  }

  hint = hints(:twins, morning.clues).last() else panic("he has nothing to say")
  expect describe(hint).ends_with("sure to win.")
  expect not hint.pairs().all(pair => Roof(2).has(pair))
}

test "the plainest hint names the horns that it points at" {
  hint = hints(:first, [])[1]
  expect describe(hint) == "Try {hint.pairs()[0].name()}. Those two would tell us a good deal."
}

test "he'd sooner tell what the last clue added than what was known before it" {
  var roof = Roof(2)
  roof.swap(:bell, :sun, :leaf)
  certain = hints(:twins, [opening(5), Clue { pair: roof.pair(0), rings: 2 }])[1]
  expect spoken(certain).ends_with("The sun and drop bells are the same length.")
}

// The rest of this file reads his words back, and judges them by looking at every muddle. It uses
// nothing from reasoning.stet or insights.stet, so that it can't share their mistakes.

fn kind_named(plural: Str) -> Kind {
  Kind.all.first_where(kind => "{kind.name}s" == plural) else panic("that's no kind of section")
}

fn read_way(words: Str) -> Way {
  var way = [0, 0, 0]
  if words == "that each section lay beside its twin" { return way }
  for share in "plus {words}".split_text(", ") {
    [sign, count, "from", "the", plural] = share.split(' ').list() else panic("that's no share")
    rings = count.parse_digits(10) else panic("that's no count")
    expect rings > 0 and (sign == "plus" or sign == "less")
    way[Int(kind_named(plural))] += if sign == "plus" { rings } else { -rings }
  }

  way
}

fn check_ways(words: Str, clue: Clue, left: [Muddle]) {
  var untold = ways_of(clue.pair, left)
  beginning = if untold.size == 1 { "can mean only one thing: " } else { "could mean " }
  ending = if untold.size > 3 { "; and there are other ways." } else { "." }
  listed = words.strip_prefix("The last medallion {beginning}")?.strip_suffix(ending)
    else panic("he's wrong about how many ways there are")

  var told = List<Way>()
  for way in listed.split_text("; or ") { told.push(read_way(way)) }
  expect told.size == min(untold.size, 3)
  for way in told {
    expect way.sum() == clue.rings
    expect untold.has(either_way_round(way))
    _ = untold.swap_remove(either_way_round(way))
  }
}

fn certain_gap(muddles: [Muddle], kind: Kind, first: Charm, second: Charm) -> Int? {
  apart = gap(muddles[0], kind, first, second).abs()
  if muddles.all(muddle => gap(muddle, kind, first, second).abs() == apart) { apart } else { none }
}

// Each true thing that he could say of one kind, leaving out what was known before any trial.
fn true_sentences(lesson: Lesson, kind: Kind, all: [Muddle], left: [Muddle]) -> List<Text> {
  distances = [
    "the same length", "1 finger apart", "2 fingers apart", "3 fingers apart", "4 fingers apart",
  ]
  charms = Charm.all[..2 * lesson.pair_count]
  var sentences = List<Text>()
  for i, first in charms {
    for second in charms[i + 1..] {
      apart = certain_gap(left, kind, first, second) else continue
      if certain_gap(all, kind, first, second) is not none { continue }
      sentences.push(" The {first.name} and {second.name} {kind.name}s are {distances[apart]}.")
    }
  }

  sentences
}

// He says one true thing about each kind of which anything has been learned, and no more.
fn check_certainties(told: [Hint], lesson: Lesson, all: [Muddle], left: [Muddle]) {
  var sentences = ""
  for kind in Kind.all {
    choices = true_sentences(lesson, kind, all, left)
    if choices.is_empty() { continue }
    sentences.add(
      choices.first_where(choice => told.any(hint => spoken(hint).contains(choice)))
        else panic("he says nothing true of this kind")
    )
  }

  if sentences.is_empty() {
    expect told.is_empty()
  } else {
    expect told.map(spoken) == ["This much is certain.{sentences}"] and told[0].pairs().is_empty()
  }
}

fn check_next_step(hint: Hint, morning: Morning, left: [Muddle]) {
  pair_count = morning.lesson.pair_count
  is_enough = can_win_in_all(Charm.all[..2 * pair_count], left, [])
  if not is_enough and morning.trials_left() > 0 {
    [pair] = hint.pairs() else panic("he should point at one pair")
    expect describe(hint).starts_with("Try {pair.name()}.")
    expect left.any(muddle => muddle.rings(pair) != left[0].rings(pair))
    return
  }

  expect hint.pairs().size == pair_count
  expect Set.of(hint.pairs().flat_map(pair => pair.sections())).size == 6 * pair_count
  wins = left.count(muddle => hint.pairs().all(pair => muddle.rings(pair) == 0))
  if is_enough {
    expect describe(hint).ends_with("without another trial.") and wins == left.size
  } else if can_win_in_all(
    Charm.all[..2 * pair_count],
    not_matched_at_first(left, pair_count),
    [],
  ) {
    expect not_matched_at_first(left, pair_count)
      .all(muddle => hint.pairs().all(pair => muddle.rings(pair) == 0))
    expect describe(hint).contains("no morning begins matched")
      and describe(hint).ends_with("sure to win.")
  } else {
    expect describe(hint).ends_with("only a guess.")
    expect not_matched_at_first(left, pair_count)
      .any(muddle => hint.pairs().all(pair => muddle.rings(pair) == 0))
  }
}

fn check_hints(morning: Morning, all: [Muddle]) {
  left = fitting(all, morning.clues)
  told = hints(morning.lesson, morning.clues)
  check_ways(describe(told[0]), morning.clues[morning.clues.size - 1], left)
  check_certainties(told[1..told.size - 1], morning.lesson, all, left)
  check_next_step(told[told.size - 1], morning, left)
}

test "all that he says is true, and as much as can be known, however the tea is spent" (seed: Int) {
  set_time_limit(120s)
  lesson = each(Lesson.first, Lesson.twins, Lesson.festival, Lesson.heirlooms)
  all = lesson.muddles()
  var morning = Morning(lesson, seed), rng = random.new(seed)
  while morning.trials_left() > 0 {
    sound_at_random(edit morning, edit rng)
    check_hints(morning, all)
  }
}

// Random trials soon rule out the muddles that begin matched. These try to leave one of them in.
fn cool_tea_beside_a_matched_muddle(lesson: Lesson, all: [Muddle], seed: Int) -> Morning {
  var morning = Morning(lesson, seed), rng = random.new(seed)
  matched = all.filter(muddle => morning.roof.is_matched(muddle))
  rival = matched[rng.below(matched.size)]
  while morning.trials_left() > 0 {
    var next = morning
    for _ in 0..50 {
      next = morning
      sound_at_random(edit next, edit rng)
      if fitting([rival], next.clues).size == 1 { break }
    }

    morning = next
  }

  morning
}

fn follow(edit morning: Morning, hint: Hint) {
  shown = hint.for_roof(morning.roof, morning.lesson, morning.clues)
  for pair in shown.pairs() { morning.lay_out(pair) }
}

fn wins_in_all(roof: Roof, muddles: [Muddle]) -> Bool {
  muddles.all(muddle => roof.pairs().all(pair => muddle.rings(pair) == 0))
}

test "over cold tea, following his last hint wins whenever a sure win is to be had" {
  set_time_limit(120s)
  lesson = each(Lesson.all)
  (all, charms) = (lesson.muddles(), Charm.all[..2 * lesson.pair_count])
  var rng = random.new(1), kept = 0
  for seed in 1..=100 {
    var morning = cool_tea_beside_a_matched_muddle(lesson, all, seed)
    left = fitting(all, morning.clues)
    hint = hints(lesson, morning.clues).last() else panic("he has nothing to say")
    check_next_step(hint, morning, left)

    // He relies on no morning beginning matched only if the cloth isn't enough.
    is_enough = can_win_in_all(charms, left, [])
    counted = if is_enough { left } else { not_matched_at_first(left, lesson.pair_count) }
    if not can_win_in_all(charms, counted, []) { continue }

    // One swap away from horns that can't lose, there are often others that are.
    for _ in 0..10 {
      morning.swap(Kind.all[rng.below(3)], :sun, charms[rng.between(1, charms.size - 1)])
      before = copy morning.roof
      follow(edit morning, hint)
      expect wins_in_all(morning.roof, counted)
      expect (morning.roof == before) == wins_in_all(before, counted)
      if morning.roof == before and not is_enough { kept += 1 }
    }

    morning.greet_sunrise()
    expect morning.is_won()
  }

  // In the first lesson, a full cloth is always enough.
  expect kept >= 10 or lesson == :first
}
