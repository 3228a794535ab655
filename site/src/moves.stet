// What the player can do in the morning that's open.
import ./catching_up { try_move }
import ./game
import ./hand
import ./rules/horns { Pair, Section }
import ./rules/morning { Clue, rings_heard }
import ./saving
import ./sounding { Occasion }
import ./told

pub live can_sound = sounding.stance == :resting and told.warmth > 0 and not game.morning.is_over

pub fn pick(section: Section) {
  if game.morning.is_over { return }
  other = hand.take_up(section) else return
  if other != section {
    _ = try_move(:swap(section.kind, other.charm, section.charm))
  }
}

pub fn lay_out(pairs: [Pair]) {
  hand.put_down()
  for pair in pairs {
    if not try_move(:lay_out(pair)) { return }
  }
}

pub fn advance_chalk(section: Section) { saving.advance_chalk(game.id, section) }

pub fn sound(mat: Int) {
  if not @can_sound { return }
  pair = game.morning.roof.pair(mat)
  is_new = rings_heard(game.morning.clues, pair) is none
  if not try_move(:sound(mat)) { return }
  rings = rings_heard(game.morning.clues, pair) else panic("warm tea gave no answer")
  call_the_monks([Clue { pair, rings }], if is_new { :new_trial } else { :repeated_trial })
}

pub fn greet_sunrise() {
  if game.morning.is_over { return }
  if not try_move(:greet_sunrise) { return }
  wins_before = told.wins(game.id.lesson)
  if game.morning.is_won() { saving.record_win(game.id) }
  call_the_monks(game.morning.sunrise_call(), :sunrise(wins_before))
}

fn call_the_monks(clues: [Clue], occasion: Occasion) {
  hand.put_down()
  sounding.perform(clues, occasion)
}
