// The four sets of horns, and all the ways that each can be muddled.
import json { Json }
import random
import ./horns { Fingers, Kind, Lengths, Muddle }
import ./roof { PairCount, Roof }

// The tea stays warm for `trials` trials.
pub table Lesson | title: Str      | pair_count: PairCount | trials: Size {
  first          | "First lesson"  | 1                     | 3
  twins          | "Two pairs"     | 2                     | 8
  festival       | "The festival"  | 3                     | 14
  heirlooms      | "The old horns" | 2                     | 12
}

pub Lesson is Json

// The lengths that the smith made, which are no secret. What's lost is which section has which.
pub fn Lesson.measures(self, kind: Kind) -> List<Fingers> {
  match (self, kind) {
    (:first, :mouth) => [0, 1]
    (:first, :middle) => [0, 2]
    (:first, :bell) => [0, 3]
    (:twins, :mouth) => [0, 0, 1, 1]
    (:twins, :middle) => [0, 0, 2, 2]
    (:twins, :bell) => [0, 0, 3, 3]
    (:festival, :mouth) => [0, 0, 0, 1, 1, 1]
    (:festival, :middle) => [0, 0, 0, 2, 2, 2]
    (:festival, :bell) => [0, 0, 0, 3, 3, 3]
    (:heirlooms, :mouth) => [0, 1, 1, 2]
    (:heirlooms, :middle) => [0, 1, 2, 3]
    (:heirlooms, :bell) => [0, 0, 4, 4]
  }
}

pub fn Lesson.muddles(self) -> List<Muddle> {
  all_middles = orders(@measures(:middle))
  all_bells = orders(@measures(:bell))
  var muddles = List<Muddle>()
  for mouths in orders(@measures(:mouth)) {
    for middles in all_middles {
      for bells in all_bells { muddles.push(Muddle { mouths, middles, bells }) }
    }
  }

  muddles
}

// Each different way to hand out the measures among the charms.
fn orders(measures: [Fingers]) -> List<Lengths> {
  var found: List<Lengths> = [[0; 6]]
  for last, measure in measures {
    var longer = List<Lengths>()
    for order in found {
      for place in 0..=last {
        var next = order
        next[last] = measure
        next.swap(place, last)
        if not longer.has(next) { longer.push(next) }
      }
    }

    found = longer
  }

  found
}

pub fn Lesson.deal(self, seed: Int) -> Muddle {
  claim @muddles().has(result)

  // A morning never begins with nothing to do.
  claim not Roof(@pair_count).is_matched(result)

  Deck(self).deal(seed)
}

// Listing a lesson's muddles is most of the work of a deal, so many mornings can share one deck.
pub type Deck { pub readonly lesson: Lesson, all: List<Muddle>, choices: List<Muddle> }
  claim @all == @lesson.muddles()
  claim @choices == unmatched(@lesson, @all)

pub fn Deck.new(lesson: Lesson) -> Deck {
  all = lesson.muddles()
  choices = unmatched(lesson, all)
  Deck { lesson, all, choices }
}

// The muddles that don't begin matched, which are the only ones that are dealt.
pub fn unmatched(lesson: Lesson, muddles: [Muddle]) -> List<Muddle> {
  claim every muddle: Muddle {
    result.has(muddle) == (muddles.has(muddle) and not Roof(lesson.pair_count).is_matched(muddle))
  }

  start = Roof(lesson.pair_count)
  muddles.filter(muddle => not start.is_matched(muddle))
}

pub fn Deck.muddles(self) -> [Muddle] { @all }

pub fn Deck.deal(self, seed: Int) -> Muddle {
  var rng = random.stream(seed, Int(@lesson))
  @choices[rng.below(@choices.size)]
}
