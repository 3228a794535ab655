// How the morning ended.
import ../game
import ../looking_back
import ../told

pub view Verdict() {
  live sort = if looking_back.seen?.certainty == :lucky { "lucky" } else { "sure" }

  <h2>
    if game.morning.is_won() {
      "Matched in {told.stamped.size.with_noun("trial", "trials")}: a {@sort} win."
    } else {
      "Not this morning."
    }
  </h2>
}
