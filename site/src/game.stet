// The morning that's being played, and what the player can do in it.
import ./rules/horns { Pair, Section }
import ./rules/morning { Morning }

pub var morning = Morning(:twins, 1)

// The section in the novice's hand, which is waiting for another to change places with.
pub var held: Section? = none

pub fn pick(section: Section) {
  if @held is some(first) and first.kind == section.kind {
    @morning.swap(section.kind, first.charm, section.charm)
    @held = none
  } else {
    @held = section
  }
}

pub fn lay_out(pair: Pair) {
  @held = none
  @morning.lay_out(pair)
}

pub fn sound(mat: Int) {
  @held = none
  @morning.sound(mat)
}
