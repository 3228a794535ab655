// What the teacher answers when he's asked, and why. As with his hints, he's given only the lesson
// and the cloth.
import ./certainty { fits }
import ./horns { Charm, Kind, Muddle, Pair, Section }
import ./insights { Fact, Share, difference, is_true_of, patterns }
import ./lessons { Lesson }
import ./morning { Clue, Morning }
import ./reasoning { those_that_fit }

pub type Question = sections(kind: Kind, first: Charm, second: Charm) | pair(Pair)

pub fn Question.is_about(self, section: Section) -> Bool {
  match self {
    :sections(kind, first, second) => section.kind == kind and [first, second].has(section.charm)
    :pair(pair) => pair.has(section)
  }
}

// The fingers between the two sections, or the rings that the pair would make.
fn Question.answer_in(self, muddle: Muddle) -> Int {
  claim if self is :pair(pair) { result == muddle.rings(pair) }
  claim if self is :sections(kind, first, second) {
    result >= 0 and is_true_of(Fact { kind, first, second, gap: result }, muddle)
  }

  match self {
    :sections(kind, first, second) => difference(muddle, kind, first, second).abs()
    :pair(pair) => muddle.rings(pair)
  }
}

// A reason has the places of its medallions on the cloth, in order, counting from 0.
pub type Answer = one_of(List<Int>) | certain(value: Int, reason: List<Int>)

// Different places on the cloth, in order, all before `end`.
spec fn are_places(places: [Int], end: Int) -> Bool {
  every later, place in places {
    0 <= place < end and every earlier in 0..later { places[earlier] < place }
  }
}

spec fn rule_out(places: [Int], muddle: Muddle, clues: [Clue]) -> Bool {
  any place in places {
    clues.get(place) is some(clue) and muddle.rings(clue.pair) != clue.rings
  }
}

// Compares two reasons by their last places, then by their last but one, and so on.
spec fn is_no_later(one: [Int], other: [Int]) -> Bool {
  if one.is_empty() { return true }
  if other.is_empty() { return false }
  (i, j) = (one.size - 1, other.size - 1)
  one[i] < other[j] or (one[i] == other[j] and is_no_later(one[..i], other[..j]))
}

spec fn is_as_good(reason: [Int], other: [Int]) -> Bool {
  reason.size < other.size or (reason.size == other.size and is_no_later(reason, other))
}

spec fn could_be(value: Int, question: Question, lesson: Lesson, clues: [Clue]) -> Bool {
  any muddle in lesson.muddles() { question.answer_in(muddle) == value and fits(muddle, clues) }
}

// These medallions rule out every muddle that would give another answer.
spec fn settle(
  places: [Int],
  value: Int,
  question: Question,
  lesson: Lesson,
  clues: [Clue],
) -> Bool {
  are_places(places, clues.size) and every muddle in lesson.muddles() {
    question.answer_in(muddle) == value or rule_out(places, muddle, clues)
  }
}

pub fn answer(lesson: Lesson, clues: [Clue], question: Question) -> Answer {
  // Unless there's just one possible answer, he lists them all, smallest first.
  claim if result is :one_of(listed) {
    listed.size != 1
      and (every i in 1..listed.size { listed[i - 1] < listed[i] })
      and every number: Int {
        listed.has(number) == could_be(number, question, lesson, clues)
      }
  }

  // A reason is enough to make its answer certain.
  claim if result is :certain(only, reason) {
    could_be(only, question, lesson, clues) and settle(reason, only, question, lesson, clues)
  }

  // No fewer medallions would be, and no set of as many is earlier.
  claim if result is :certain(only, reason) {
    every other: List<Int> {
      if settle(other, only, question, lesson, clues) { is_as_good(reason, other) }
    }
  }

  muddles = lesson.muddles()
  values = answers_among(those_that_fit(muddles, clues), question)
  [value] = values else return :one_of(values)
  rivals = muddles.filter(muddle => question.answer_in(muddle) != value)
  :certain(value, fewest_against(rivals, clues))
}

// Whatever he answered, after any of a morning's trials, is borne out by daylight.
pub proof fn answers_are_borne_out(
  morning: Morning,
  measured: Muddle,
  trials: Int,
  question: Question,
) {
  require morning.revealed() == measured and 0 <= trials <= morning.clues.size
  claim if answer(morning.lesson, morning.clues[..trials], question) returns given {
    match given {
      :one_of(listed) => listed.has(question.answer_in(measured))
      :certain(only, _) => only == question.answer_in(measured)
    }
  }
}

fn answers_among(muddles: [Muddle], question: Question) -> List<Int> {
  claim every i in 1..result.size { result[i - 1] < result[i] }
  claim every number: Int {
    result.has(number) == any muddle in muddles { question.answer_in(muddle) == number }
  }

  var values = List<Int>()
  for done, muddle in muddles {
    invariant every i, one in values {
      every j, other in values { i == j or one != other }
    }

    invariant every number: Int {
      values.has(number) == any earlier in muddles[..done] { question.answer_in(earlier) == number }
    }

    value = question.answer_in(muddle)
    if not values.has(value) { values.push(value) }
  }

  values.sorted()
}

spec fn rule_out_all(places: [Int], rivals: [Muddle], clues: [Clue], end: Int) -> Bool {
  are_places(places, end) and every rival in rivals { rule_out(places, rival, clues) }
}

// The places of the fewest clues that rule out all the rivals.
fn fewest_against(rivals: [Muddle], clues: [Clue]) -> List<Int> {
  claim rule_out_all(result, rivals, clues, clues.size)
  claim every other: List<Int> {
    if rule_out_all(other, rivals, clues, clues.size) { is_as_good(result, other) }
  }

  for most in 0..=clues.size {
    // Every smaller size has failed, so the first set that's found is a smallest one.
    invariant every other: List<Int> {
      if rule_out_all(other, rivals, clues, clues.size) { other.size >= most }
    }

    if earliest_against(rivals, clues, clues.size, most) is some(places) { return places }
  }

  panic("the whole cloth rules them out")
}

// Looks for up to `most` clues, from before the place `end`, that rule out all the rivals. It does
// without the last of them if it can, which is what settles a tie.
fn earliest_against(rivals: [Muddle], clues: [Clue], end: Size, most: Size) -> List<Int>? {
  require end <= clues.size
  claim if result is some(found) {
    found.size <= most and rule_out_all(found, rivals, clues, end)
  }

  claim every other: List<Int> {
    if other.size <= most and rule_out_all(other, rivals, clues, end) {
      result is some(found) and is_no_later(found, other)
    }
  }

  if rivals.is_empty() { return [] }
  if end == 0 or most == 0 { return none }

  // Giving up here is what keeps a long reason quick to find.
  if rivals.any(rival => fits_all_before(rival, clues, end)) { return none }
  last = end - 1
  if earliest_against(rivals, clues, last, most) is some(places) { return places }
  left = those_that_fit(rivals, [clues[last]])
  prove every other: List<Int> {
    if rule_out_all(other, rivals, clues, end) { splits(other, rivals, left, clues, last) }
  } by {
    with_or_without_last(other, rivals, left, clues, last)
  }

  (try earliest_against(left, clues, last, most - 1)) + [last]
}

spec fn splits(places: [Int], rivals: [Muddle], left: [Muddle], clues: [Clue], last: Int) -> Bool {
  rule_out_all(places, rivals, clues, last)
    or (places.last() == last and rule_out_all(places[..places.size - 1], left, clues, last))
}

// A reason does without the last clue, or else the rest of it rules out what that clue has left.
proof fn with_or_without_last(
  places: [Int],
  rivals: [Muddle],
  left: [Muddle],
  clues: [Clue],
  last: Int,
) {
  require 0 <= last < clues.size
  require every rival in left {
    rivals.has(rival) and rival.rings(clues[last].pair) == clues[last].rings
  }

  claim if rule_out_all(places, rivals, clues, last + 1) {
    splits(places, rivals, left, clues, last)
  }
}

fn fits_all_before(muddle: Muddle, clues: [Clue], end: Size) -> Bool {
  for place in 0..end {
    if muddle.rings(clues[place].pair) != clues[place].rings { return false }
  }

  true
}

// One medallion of a reason, with every way that its rings could have been made.
pub data Step { place: Int, clue: Clue, ways: List<List<Share>> }

// Each step goes by its own medallion and those before it in the reason, and by no others.
pub fn explain(lesson: Lesson, clues: [Clue], reason: [Int]) -> List<Step> {
  var muddles = lesson.muddles(), steps = List<Step>()
  for place in reason {
    clue = clues[place]
    muddles = those_that_fit(muddles, [clue])
    steps.push(Step { place, clue, ways: patterns(muddles, clue.pair) })
  }

  steps
}
