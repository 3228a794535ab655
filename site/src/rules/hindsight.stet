// What can be said of a morning once it's over.
import ./certainty { Certainty, certainty_of, fits, is_certain, is_sure, surest_roof }
import ./horns { Muddle }
import ./morning { Morning }
import ./reasoning { those_that_fit, winning_roof }
import ./roof { Roof }

pub data Hindsight {
  // How many muddles fitted before any trial, and then after each.
  counts: List<Int>,
  // How many medallions the cloth had when it first held all that was needed.
  enough_after: Int?,
  // The player's horns if they won, and otherwise some that would have.
  winner: Roof,
  certainty: Certainty,
}

pub fn look_back(morning: Morning) -> Hindsight? {
  claim (result is none) == not morning.is_over

  // The horns that he shows would really have won, and after a win they're the player's own.
  claim if result is some(seen) and morning.revealed() is some(today) {
    seen.winner.pair_count() == morning.lesson.pair_count and seen.winner.is_matched(today)
  }

  claim if result is some(seen) and morning.is_won() { identical(seen.winner, morning.roof) }

  // They're called certain just if they are, and lucky just if they aren't sure.
  claim if result is some(seen) {
    (seen.certainty == :certain) == is_certain(seen.winner, morning.lesson, morning.clues)
  }

  claim if result is some(seen) {
    (seen.certainty == :lucky) == not is_sure(seen.winner, morning.lesson, morning.clues)
  }

  measured = try morning.revealed()
  start = Roof(morning.lesson.pair_count)
  var left = morning.lesson.muddles(), enough_after: Int? = none
  var counts: List<Int> = [left.size]
  for place, clue in morning.clues {
    invariant every muddle: Muddle {
      left.has(muddle)
        == (morning.lesson.muddles().has(muddle) and fits(muddle, morning.clues[..place]))
    }

    left = those_that_fit(left, [clue])
    counts.push(left.size)
    if enough_after is none and winning_roof(start, left) is not none { enough_after = place + 1 }
  }

  winner = if morning.is_won() { morning.roof } else { surest_roof(morning.lesson, left, measured) }
  Hindsight { counts, enough_after, winner, certainty: certainty_of(winner, morning.lesson, left) }
}
