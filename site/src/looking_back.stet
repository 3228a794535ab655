// Going through the medallions after sunrise.
import ./game
import ./rules/hindsight { Hindsight, look_back }
import ./told

pub live seen: Hindsight? = if told.revealed is none { none } else { look_back(game.morning) }

// Which medallion is on show, counting from 0.
pub var place = 0

task begin_again {
  restart on game.id, game.morning.clues

  @place = 0
}

pub fn can_step(by: Int) -> Bool { 0 <= @place + by < told.stamped.size }

pub fn step(by: Int) {
  claim never uses Storage

  if can_step(by) { @place += by }
}

pub fn shows(medallion: Int) -> Bool { @seen is not none and @place == medallion }
