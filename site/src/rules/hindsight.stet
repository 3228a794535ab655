// What can be said of a morning once it's over.
import ./morning { Morning }
import ./reasoning { possible, sure_roof }
import ./roof { Roof }

// What it takes to know that an arrangement wins: the cloth alone, the cloth and the promise that
// no morning begins matched, or measuring by daylight.
pub type Grounds = cloth | promise | daylight

pub data Hindsight {
  // How many muddles fitted before any trial, and then after each.
  counts: List<Int>,
  // How many medallions the cloth had when it first held all that was needed.
  enough_after: Int?,
  // The player's horns if they won, and otherwise some that would have.
  winner: Roof,
  grounds: Grounds,
}

pub fn look_back(morning: Morning) -> Hindsight? {
  measured = try morning.revealed()
  start = Roof(morning.lesson.pair_count)
  var left = morning.lesson.muddles(), enough_after: Int? = none
  var counts: List<Int> = [left.size]
  for place, clue in morning.clues {
    left = possible(left, [clue])
    counts.push(left.size)
    if enough_after is none and sure_roof(start, left) is not none { enough_after = place + 1 }
  }

  promised = left.filter(muddle => not start.is_matched(muddle))
  winner = if morning.is_won() {
    morning.roof
  } else {
    sure_roof(start, left)
      else sure_roof(start, promised)
      else sure_roof(start, [measured])
      else panic("every muddle can be put right")
  }

  grounds: Grounds = if left.all(muddle => winner.is_matched(muddle)) {
    :cloth
  } else if promised.all(muddle => winner.is_matched(muddle)) {
    :promise
  } else {
    :daylight
  }

  Hindsight { counts, enough_after, winner, grounds }
}
