// The morning that's being played, and what the player can do in it.
import ./art/monks { Stance }
import ./rules/horns { Muddle, Pair, Section }
import ./rules/morning { Clue, Morning, rings_heard }

const drawing_time = 700ms
const blowing_time = 1500ms

// `is_new` says that the horns earn a medallion, because they hadn't been heard before.
pub data Trial { clue: Clue, is_new: Bool }

pub var morning = Morning(:twins, 1)

// What the monks took up last, and what they're doing with it.
pub var trial: Trial? = none
pub var stance = Stance.resting

// The section in the novice's hand, which is waiting for another to change places with.
pub var held: Section? = none

// A move counts from the moment that it's made, but what it tells isn't shown until the note ends.
pub live stamped: List<Clue> =
  @morning.clues.filter(clue => @stance == :resting or @trial != Trial { clue, is_new: true })

pub live revealed: Muddle? = if @stance == :resting { @morning.revealed() } else { none }

// The pair that was blown last, which after a reload has to come from the morning itself.
pub live last_blown: Clue? =
  @trial?.clue else @morning.sunrise_call().last() else @morning.clues.last()

pub live warmth = @morning.lesson.trials - @stamped.size
pub live can_sound = @stance == :resting and @warmth > 0 and not @morning.is_over
pub live all_agree = @morning.roof.pairs().all(pair => rings_heard(@stamped, pair) == 0)

pub fn pick(section: Section) {
  if @held is some(first) and first.kind == section.kind {
    @morning.swap(section.kind, first.charm, section.charm)
    @held = none
  } else {
    @held = section
  }
}

pub fn lay_out(pair: Pair) {
  @held = none
  @morning.lay_out(pair)
}

pub fn sound(mat: Int) {
  if not @can_sound { return }
  pair = @morning.roof.pair(mat)
  is_new = rings_heard(@morning.clues, pair) is none
  @morning.sound(mat)
  rings = rings_heard(@morning.clues, pair) else return
  perform([Clue { pair, rings }], is_new)
}

pub fn greet_sunrise() {
  if @morning.is_over { return }
  @morning.greet_sunrise()
  perform(@morning.sunrise_call(), false)
}

action perform(clues: List<Clue>, is_new: Bool) {
  restart if running

  @held = none
  for clue in clues {
    @trial = Trial { clue, is_new }
    @stance = :drawing_out
    await sleep(drawing_time)
    @stance = :blowing
    await sleep(blowing_time)
  }

  @stance = :resting
}
