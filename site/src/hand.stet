// The section in the novice's hand, which is waiting for another to change places with.
import ./rules/horns { Section }

pub var held: Section? = none

pub fn put_down() { @held = none }

// Takes a section in hand. If one of its kind is there already, this gives that and holds neither.
pub fn take_up(section: Section) -> Section? {
  if @held is some(first) and first.kind == section.kind { return @held.take() }
  @held = section
  none
}
