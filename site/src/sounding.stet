// The monks' playing of the horns, which takes a moment for each pair.
import ./audio
import ./rules/morning { Clue }

const drawing_time = 700ms
const blowing_time = 1500ms

pub type Stance = drawing_out | blowing | resting

// Only horns that haven't been heard before earn a medallion. `wins_before` is the count that the
// lesson had as the sunrise was greeted.
pub type Occasion = new_trial | repeated_trial | sunrise(wins_before: Int)

pub data Note { clue: Clue, occasion: Occasion }

// What the monks took up last, and what they're doing with it.
pub var note: Note? = none
pub var stance = Stance.resting

pub live under_way: Note? = if @stance == :resting { none } else { @note }

pub action perform(clues: List<Clue>, occasion: Occasion) {
  restart if running

  audio.wake()
  for clue in clues {
    @note = Note { clue, occasion }
    @stance = :drawing_out
    await sleep(drawing_time)
    @stance = :blowing
    audio.blow(clue.rings, blowing_time)
    await sleep(blowing_time)
  }

  @stance = :resting
}

// Breaks off any note, and forgets the last one.
pub fn stop() {
  perform.stop()
  audio.hush()
  @note = none
  @stance = :resting
}
