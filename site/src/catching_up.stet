// What happens when the morning changes under the player, because another has been opened, or
// another tab has played on in this one.
import ./game
import ./hand
import ./rules/diary { Move }
import ./saving
import ./sounding

// The moves that the hand and the monks' playing belong to. `game.moves` runs ahead of them when
// another tab plays on.
var known_moves: List<Move> = []

task begin_morning {
  restart on game.id

  settle()
}

pub fn catch_up() {
  if game.moves != @known_moves { settle() }
}

// Gives false if another tab has played on unheard. This one then just catches up.
pub fn try_move(move: Move) -> Bool {
  (today, seen) = (game.id, game.moves)
  is_made = saving.add_move(today, seen, move)
  if is_made { @known_moves = game.moves }
  is_made
}

// Drops whatever was going on, because it belonged to the morning as it was.
fn settle() {
  sounding.stop()
  hand.put_down()
  @known_moves = game.moves
}
