// The hint that the player has asked for, if any.
import ./game
import ./rules/hints { Hint, hints }
import ./rules/horns { Section }

// The hint that's on show comes first, and then the plainer ones that haven't been asked for yet.
var remaining: List<Hint> = []

pub live shown: Hint? = @remaining.first()
pub live has_more = @remaining.size > 1

pub live is_followed = @shown is some(hint)
  and not hint.pairs.is_empty()
  and hint.pairs.all(pair => game.morning.roof.has(pair))

task drop_stale_hints {
  restart on game.id, game.stance, game.morning.clues.size, game.morning.is_over

  @remaining = []
}

pub fn ask() {
  @remaining = if @has_more { @remaining[1..] } else { hints(game.morning.lesson, game.stamped) }
}

pub fn follow() {
  hint = @shown else return
  game.lay_out(hint.pairs)
}

// He can point at only one pair at a time.
pub fn points_at(section: Section) -> Bool { @shown?.pairs.first()?.has(section) else false }
