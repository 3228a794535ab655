// What can be said of a morning once it's over.
import ./horns { Muddle }
import ./lessons { Lesson, unmatched }
import ./morning { Morning }
import ./reasoning { those_that_fit, winning_roof }
import ./roof { Roof }

// What it takes to know that an arrangement wins: the cloth alone, the cloth and the promise that
// no morning begins matched, or measuring by daylight.
pub type Grounds = cloth | promise | daylight

pub data Hindsight {
  // How many muddles fitted before any trial, and then after each.
  counts: List<Int>,
  // How many medallions the cloth had when it first held all that was needed.
  enough_after: Int?,
  // The player's horns if they won, and otherwise some that would have.
  winner: Roof,
  grounds: Grounds,
}

spec fn could_lose_in(muddle: Muddle, roof: Roof, morning: Morning) -> Bool {
  not roof.is_matched(muddle)
    and every clue in morning.clues { muddle.rings(clue.pair) == clue.rings }
}

pub fn look_back(morning: Morning) -> Hindsight? {
  claim (result is none) == not morning.is_over

  // The horns that he shows would really have won, and after a win they're the player's own.
  claim if result is some(seen) and morning.revealed() is some(today) {
    seen.winner.pair_count() == morning.lesson.pair_count and seen.winner.is_matched(today)
  }

  claim if result is some(seen) and morning.is_won() { identical(seen.winner, morning.roof) }

  // They're certain just if no muddle that fits the cloth would make them lose.
  claim if result is some(seen) {
    (seen.grounds == :cloth) == every muddle in morning.lesson.muddles() {
      not could_lose_in(muddle, seen.winner, morning)
    }
  }

  // And lucky just if one that doesn't begin matched would.
  claim if result is some(seen) {
    (seen.grounds == :daylight) == any muddle in morning.lesson.muddles() {
      could_lose_in(muddle, seen.winner, morning)
        and not Roof(morning.lesson.pair_count).is_matched(muddle)
    }
  }

  measured = try morning.revealed()
  start = Roof(morning.lesson.pair_count)
  var left = morning.lesson.muddles(), enough_after: Int? = none
  var counts: List<Int> = [left.size]
  for place, clue in morning.clues {
    invariant every muddle: Muddle {
      left.has(muddle)
        == (morning.lesson.muddles().has(muddle) and every earlier in morning.clues[..place] {
          muddle.rings(earlier.pair) == earlier.rings
        })
    }

    left = those_that_fit(left, [clue])
    counts.push(left.size)
    if enough_after is none and winning_roof(start, left) is not none { enough_after = place + 1 }
  }

  winner = if morning.is_won() {
    morning.roof
  } else {
    surest_winner(morning.lesson, left, measured)
  }

  Hindsight { counts, enough_after, winner, grounds: grounds_for(winner, morning.lesson, left) }
}

fn surest_winner(lesson: Lesson, left: [Muddle], today: Muddle) -> Roof {
  claim result.pair_count() == lesson.pair_count
  claim if left.has(today) and not Roof(lesson.pair_count).is_matched(today) {
    result.is_matched(today)
  }

  start = Roof(lesson.pair_count)
  winning_roof(start, left)
    else winning_roof(start, unmatched(lesson, left))
    else winning_roof(start, [today])
    else panic("every muddle can be put right")
}

fn grounds_for(winner: Roof, lesson: Lesson, left: [Muddle]) -> Grounds {
  claim (result == :cloth) == every muddle in left { winner.is_matched(muddle) }
  claim (result == :daylight) == any muddle in left {
    not winner.is_matched(muddle) and not Roof(lesson.pair_count).is_matched(muddle)
  }

  if left.all(muddle => winner.is_matched(muddle)) { return :cloth }
  if unmatched(lesson, left).all(muddle => winner.is_matched(muddle)) {
    :promise
  } else {
    :daylight
  }
}
