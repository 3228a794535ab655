// What can be said of a morning once it's over.
import ./certainty { Certainty, Evidence, is_certain, is_sure }
import ./morning { Morning }
import ./reasoning { winning_roof }
import ./roof { Roof }

pub data Hindsight {
  // How many muddles fitted before any trial, and then after each.
  counts: List<Int>,
  // How many medallions the cloth had when it first held all that was needed.
  enough_after: Int?,
  // The player's horns if they won, and otherwise some that would have.
  winner: Roof,
  certainty: Certainty,
}

pub fn look_back(morning: Morning) -> Hindsight? {
  claim (result is none) == not morning.is_over

  // The horns that he shows would really have won, and after a win they're the player's own.
  claim if result is some(seen) and morning.revealed() is some(today) {
    seen.winner.pair_count() == morning.lesson.pair_count and seen.winner.is_matched(today)
  }

  claim if result is some(seen) and morning.is_won() { identical(seen.winner, morning.roof) }

  // They're called certain just if they are, and lucky just if they aren't sure.
  claim if result is some(seen) {
    (seen.certainty == :certain) == is_certain(seen.winner, morning.lesson, morning.clues)
  }

  claim if result is some(seen) {
    (seen.certainty == :lucky) == not is_sure(seen.winner, morning.lesson, morning.clues)
  }

  measured = try morning.revealed()
  start = Roof(morning.lesson.pair_count)
  var evidence = Evidence(morning.lesson, []), enough_after: Int? = none
  var counts: List<Int> = [evidence.left.size]
  for place, clue in morning.clues {
    invariant evidence.lesson == morning.lesson and evidence.clues == morning.clues[..place]

    evidence.add(clue)
    counts.push(evidence.left.size)
    if enough_after is none and winning_roof(start, evidence.left) is not none {
      enough_after = place + 1
    }
  }

  winner = if morning.is_won() { morning.roof } else { evidence.surest_roof(measured) }
  Hindsight { counts, enough_after, winner, certainty: evidence.certainty_of(winner) }
}
