// The monks' playing of the horns, which takes a moment for each pair.
import ./audio
import ./rules/morning { Clue }

const drawing_time = 700ms
const blowing_time = 1500ms

pub type Stance = drawing_out | blowing | resting

// `is_new` says that the horns earn a medallion, because they hadn't been heard before.
pub data Trial { clue: Clue, is_new: Bool }

// What the monks took up last, and what they're doing with it.
pub var trial: Trial? = none
pub var stance = Stance.resting

pub action perform(clues: List<Clue>, is_new: Bool) {
  restart if running

  audio.wake()
  for clue in clues {
    @trial = Trial { clue, is_new }
    @stance = :drawing_out
    await sleep(drawing_time)
    @stance = :blowing
    audio.blow(clue.rings, blowing_time)
    await sleep(blowing_time)
  }

  @stance = :resting
}

// Breaks off any note, and forgets the last one.
pub fn stop() {
  perform.stop()
  audio.hush()
  @trial = none
  @stance = :resting
}
