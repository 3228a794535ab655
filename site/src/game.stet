// The morning that's being played, and what the player can do in it.
import ./art/monks { Stance }
import ./rules/horns { Pair, Section }
import ./rules/morning { Clue, Morning, rings_heard }

const drawing_time = 700ms
const blowing_time = 1500ms

// The horns that the monks took up last. `is_new` says that they hadn't been heard before.
pub data Trial { clue: Clue, is_new: Bool }

pub var morning = Morning(:twins, 1)
pub var trial: Trial? = none
pub var stance = Stance.resting

// The section in the novice's hand, which is waiting for another to change places with.
pub var held: Section? = none

// A trial counts from the moment that it's asked for, but isn't stamped until its note has ended.
pub live stamped: List<Clue> =
  @morning.clues.filter(clue => @stance == :resting or @trial != Trial { clue, is_new: true })

pub live warmth = @morning.lesson.trials - @stamped.size
pub live can_sound = @stance == :resting and @warmth > 0 and not @morning.is_over

pub fn pick(section: Section) {
  if @held is some(first) and first.kind == section.kind {
    @morning.swap(section.kind, first.charm, section.charm)
    @held = none
  } else {
    @held = section
  }
}

pub fn lay_out(pair: Pair) {
  @held = none
  @morning.lay_out(pair)
}

pub action sound(mat: Int) {
  skip if running

  if not @can_sound { return }
  pair = @morning.roof.pair(mat)
  is_new = rings_heard(@morning.clues, pair) is none
  @held = none
  @morning.sound(mat)
  rings = rings_heard(@morning.clues, pair) else return
  @trial = Trial { clue: Clue { pair, rings }, is_new }

  @stance = :drawing_out
  await sleep(drawing_time)
  @stance = :blowing
  await sleep(blowing_time)
  @stance = :resting
}
