// What the teacher answers when he's asked, and why. As with his hints, he's given only the lesson
// and the cloth.
import ./horns { Charm, Kind, Muddle, Pair, Section }
import ./insights { Share, difference, patterns }
import ./lessons { Lesson }
import ./morning { Clue }
import ./reasoning { possible }

pub type Question = sections(kind: Kind, first: Charm, second: Charm) | pair(Pair)

pub fn Question.is_about(self, section: Section) -> Bool {
  match self {
    :sections(kind, first, second) => section.kind == kind and [first, second].has(section.charm)
    :pair(pair) => pair.has(section)
  }
}

// The fingers between the two sections, or the rings that the pair would make.
fn Question.answer_in(self, muddle: Muddle) -> Int {
  match self {
    :sections(kind, first, second) => difference(muddle, kind, first, second).abs()
    :pair(pair) => muddle.rings(pair)
  }
}

// A reason has the places of its medallions on the cloth, in order, counting from 0.
pub type Answer = one_of(List<Int>) | certain(value: Int, reason: List<Int>)

pub fn answer(lesson: Lesson, clues: [Clue], question: Question) -> Answer {
  muddles = lesson.muddles()
  values = answers_among(possible(muddles, clues), question)
  [value] = values else return :one_of(values)
  rivals = muddles.filter(muddle => question.answer_in(muddle) != value)
  :certain(value, fewest_against(rivals, clues))
}

fn answers_among(muddles: [Muddle], question: Question) -> List<Int> {
  var values = List<Int>()
  for muddle in muddles {
    value = question.answer_in(muddle)
    if not values.has(value) { values.push(value) }
  }

  values.sorted()
}

// The places of the fewest clues that rule out all the rivals.
fn fewest_against(rivals: [Muddle], clues: [Clue]) -> List<Int> {
  for most in 0..=clues.size {
    if earliest_against(rivals, clues, clues.size, most) is some(places) { return places }
  }

  panic("the whole cloth rules them out")
}

// Looks for up to `most` clues, from before the place `end`, that rule out all the rivals. It does
// without the last of them if it can, which is what settles a tie.
fn earliest_against(rivals: [Muddle], clues: [Clue], end: Size, most: Size) -> List<Int>? {
  require end <= clues.size

  if rivals.is_empty() { return [] }
  if end == 0 or most == 0 { return none }

  // Giving up here is what keeps a long reason quick to find.
  if rivals.any(rival => fits_all_before(rival, clues, end)) { return none }
  last = end - 1
  if earliest_against(rivals, clues, last, most) is some(places) { return places }
  left = possible(rivals, [clues[last]])
  (try earliest_against(left, clues, last, most - 1)) + [last]
}

fn fits_all_before(muddle: Muddle, clues: [Clue], end: Size) -> Bool {
  for place in 0..end {
    if muddle.rings(clues[place].pair) != clues[place].rings { return false }
  }

  true
}

// One medallion of a reason, with every way that its rings could have been made.
pub data Step { place: Int, clue: Clue, ways: List<List<Share>> }

// Each step goes by its own medallion and those before it in the reason, and by no others.
pub fn explain(lesson: Lesson, clues: [Clue], reason: [Int]) -> List<Step> {
  var muddles = lesson.muddles(), steps = List<Step>()
  for place in reason {
    clue = clues[place]
    muddles = possible(muddles, [clue])
    steps.push(Step { place, clue, ways: patterns(muddles, clue.pair) })
  }

  steps
}
