// The morning that's open, as the diary has it. moves.stet plays it, and told.stet says how much of
// it may be shown yet.
import router
import ./address
import ./rules/chalk { Chalk }
import ./rules/diary { MorningId, MorningNumber, Move, replay }
import ./rules/lessons { Deck }
import ./rules/morning { Morning }
import ./saving

pub live id: MorningId = address.current() else saving.diary.latest()
live dealt = Morning(@id.lesson, @id.number)
pub live moves: List<Move> = saving.diary.entry(@id).moves
pub live morning: Morning = replay(@dealt, @moves)
pub live chalk: Chalk = saving.diary.entry(@id).chalk

// Once the address names the morning, playing another in a second tab can't take this one away.
task name_in_address {
  restart on @id

  if address.current() is none { router.replace(address.of(@id)) }
}

// Any morning of the deck's lesson, after the moves that are kept for it.
pub fn as_left(deck: Deck, number: MorningNumber) -> Morning {
  kept = saving.diary.entry(MorningId { lesson: deck.lesson, number })
  replay(Morning.from_deck(deck, number), kept.moves)
}
