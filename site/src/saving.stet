// The diary in the browser's storage, which all of its tabs share.
import storage
import ./catching_up
import ./rules/diary { Diary, MorningId, Move }
import ./rules/horns { Section }
import ./rules/salvage { read_diary }

live saved =
  storage.slot("diary", Diary {}, from_text: read_diary, on.outside_change: catching_up.catch_up())

pub live diary: Diary = @saved.value

// Gives false, and saves nothing, if the morning's moves are no longer those that were `seen`.
pub fn add_move(id: MorningId, seen: [Move], move: Move) -> Bool {
  save(it => it.add_move(id, seen, move))
}

pub fn advance_chalk(id: MorningId, section: Section) {
  _ = save(it => {
    it.advance_chalk(id, section)
    true
  })
}

// This doesn't go through `save`, because it's part of the move that greeted the sunrise. If that
// move was the first to meet damage, a second `save` would end the warning before it was ever seen.
pub fn record_win(id: MorningId) { @saved.change(it => it.record_win(id)) }

// A change that's made ends the warning of damage, unless it's the first to meet that damage.
fn save(change: pure fn(edit Diary) -> Bool) -> Bool {
  has_warned = @diary.was_damaged
  @saved.change(it => {
    is_made = change(edit it)
    if is_made and has_warned { it.was_damaged = false }
    is_made
  })
}
