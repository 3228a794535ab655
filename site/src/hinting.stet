// The hints that the player has asked for since the last trial.
import ./game
import ./moves
import ./rules/hints { Hint, hints }
import ./rules/horns { Section }
import ./sounding
import ./told

// All that he has to say of this cloth, how many of those hints he has given, and which is on show,
// counting from 1.
var prepared: List<Hint> = []
pub var given = 0
pub var place = 0

tested claim min(1, @prepared.size) <= @place <= @given <= @prepared.size

pub live shown: Hint? =
  @prepared[..@place].last()?.for_roof(game.morning.roof, game.morning.lesson, told.stamped)

pub live has_more = @place < @prepared.size

pub live is_followed = @shown is some(hint)
  and not hint.pairs().is_empty()
  and hint.pairs().all(pair => game.morning.roof.has(pair))

task drop_stale_hints {
  restart on game.id, sounding.stance, game.morning.clues.size, game.morning.is_over

  @prepared = []
  @given = 0
  @place = 0
}

pub fn ask() {
  // The horns, the cloth and the tea change only by a move that's saved.
  claim never uses Storage

  if @prepared.is_empty() { @prepared = hints(game.morning.lesson, told.stamped) }
  if @has_more { @place += 1 }
  @given = max(@given, @place)
}

pub fn can_step(by: Int) -> Bool { 1 <= @place + by <= @given }

pub fn step(by: Int) {
  claim never uses Storage

  if can_step(by) { @place += by }
}

pub fn follow() {
  hint = @shown else return
  moves.lay_out(hint.pairs())
}

// He can point at only one pair at a time.
pub fn points_at(section: Section) -> Bool { @shown?.pairs().first()?.has(section) else false }
