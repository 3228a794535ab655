// What's kept between visits. It holds only moves, which are played again through the rules, so
// nothing that's saved can put a false medallion in the sky.
import json { Json }
import ./chalk { Chalk }
import ./horns { Charm, Kind, Pair, Section }
import ./lessons { Lesson }
import ./morning { Morning }

// A browser has little room, so older mornings' moves are forgotten. Their wins aren't.
const mornings_kept = 100

pub type MorningNumber = Int where it >= 1, "Mornings are numbered from 1."
pub data MorningId { lesson: Lesson, number: MorningNumber }

pub type Move =
  | swap(kind: Kind, first: Charm, second: Charm)
  | lay_out(Pair)
  | sound(mat: Int)
  | greet_sunrise

pub data Entry { id: MorningId, moves: List<Move> = [], chalk: Chalk = Chalk {} }

// The entries run from the oldest to the one that was played last. `was_damaged` says that some of
// the text that this came from couldn't be read.
pub data Diary { entries: List<Entry> = [], won: List<MorningId> = [], was_damaged: Bool = false }

pub MorningId is Json
pub Move is Json
pub Entry is Json
pub Diary is Json { skip was_damaged }

pub fn replay(start: Morning, moves: [Move]) -> Morning {
  claim result.lesson == start.lesson
  claim result.is_over == (start.is_over or moves.has(:greet_sunrise))

  var morning = start
  for move in moves { play(edit morning, move) }
  morning
}

fn play(edit morning: Morning, move: Move) {
  match move {
    :swap(kind, first, second) => morning.swap(kind, first, second)
    :lay_out(pair) => morning.lay_out(pair)
    :sound(mat) => if 0 <= mat < morning.roof.pair_count() { morning.sound(mat) }
    :greet_sunrise => morning.greet_sunrise()
  }
}

// All that the page can read of two mornings is the same, though their muddles may differ.
spec fn look_alike(one: Morning, other: Morning) -> Bool {
  one.lesson == other.lesson
    and identical(one.roof, other.roof)
    and identical(one.clues, other.clues)
    and one.is_over == other.is_over
}

// Before sunrise, asking a morning a question tells nothing of its muddle.
pub proof fn answers_keep_the_secret(one: Morning, other: Morning) {
  require look_alike(one, other) and not one.is_over
  claim one.trials_left() == other.trials_left() and one.is_won() == other.is_won()
  claim one.revealed() == other.revealed() and one.sunrise_call() == other.sunrise_call()
}

// Nor does making a move, except by the number of rings on a new medallion. Nothing calls this: a
// claim can't make a move itself.
pub fn moves_keep_the_secret(
  edit one: Morning,
  edit other: Morning,
  move: Move,
) -> ProofOnly<Bool> {
  proved require look_alike(one, other)
  claim result

  trials = one.clues.size
  play(edit one, move)
  play(edit other, move)
  proof_only(
    look_alike(one, other) or (move is :sound(_) and differ_by_last_rings(one, other, trials))
  )
}

spec fn differ_by_last_rings(one: Morning, other: Morning, trials: Int) -> Bool {
  one.lesson == other.lesson
    and identical(one.roof, other.roof)
    and one.is_over == other.is_over
    and one.clues.size == trials + 1
    and other.clues.size == trials + 1
    and one.clues[..trials] == other.clues[..trials]
    and one.clues[trials].pair == other.clues[trials].pair
}

pub fn Diary.entry(self, id: MorningId) -> Entry {
  @entries.first_where(entry => entry.id == id) else Entry { id }
}

pub spec fn has_no_repeats(entries: [Entry]) -> Bool {
  every later in 0..entries.size {
    every earlier in 0..later { entries[earlier].id != entries[later].id }
  }
}

fn Diary.write(edit self, entry: Entry) {
  claim identical(@entry(entry.id), entry)
  claim @won == old @won
  claim @entries.last()?.id == entry.id
  claim if has_no_repeats(old @entries) { has_no_repeats(@entries) }

  // No other morning is lost while there's room.
  claim if old @entries.size < 100 {
    every other in old @entries { other.id == entry.id or @entries.has(other) }
  }

  @entries.retain(other => other.id != entry.id)
  @entries.push(entry)
  if @entries.size > mornings_kept { _ = @entries.remove(0) }
}

// A move means something only on the roof that it was chosen from, which `seen` led to.
pub fn Diary.add_move(edit self, id: MorningId, seen: [Move], move: Move) -> Bool {
  claim result == ((old self).entry(id).moves == seen)
  claim if result { @entry(id).moves == seen + [move] } else { identical(self, old self) }
  claim if result { @played().first() == id }
  claim if has_no_repeats(old @entries) { has_no_repeats(@entries) }

  var entry = @entry(id)
  if entry.moves != seen { return false }
  entry.moves.push(move)
  @write(entry)
  true
}

pub fn Diary.advance_chalk(edit self, id: MorningId, section: Section) {
  claim @entry(id).moves == (old self).entry(id).moves
  claim @played().first() == id
  claim if has_no_repeats(old @entries) { has_no_repeats(@entries) }

  var entry = @entry(id)
  entry.chalk.advance(id.lesson, section)
  @write(entry)
}

pub fn Diary.record_win(edit self, id: MorningId) {
  claim @won == if old @won.has(id) { old @won } else { old @won + [id] }
  claim identical(@entries, old @entries)

  if not @won.has(id) { @won.push(id) }
}

pub fn Diary.wins(self, lesson: Lesson) -> Int { @won.count(id => id.lesson == lesson) }

pub fn Diary.latest(self) -> MorningId {
  @entries.last()?.id else MorningId { lesson: :first, number: 1 }
}

// The mornings that are kept, from the one that was played last to the oldest.
pub fn Diary.played(self) -> List<MorningId> {
  claim result.size == @entries.size
  claim every place, id in result { id == @entries[@entries.size - 1 - place].id }

  // No kept morning is out of reach, no other is offered, and none is listed twice.
  claim every id: MorningId {
    result.has(id) == any entry in @entries { entry.id == id }
  }

  claim if has_no_repeats(@entries) {
    every later in 0..result.size {
      every earlier in 0..later { result[earlier] != result[later] }
    }
  }

  @entries.map(entry => entry.id).reversed()
}

// The lesson's first morning that hasn't been played.
pub fn Diary.fresh(self, lesson: Lesson) -> MorningId {
  var id = MorningId { lesson, number: 1 }
  while @won.has(id) or @entries.any(entry => entry.id == id) { id.number += 1 }
  id
}

// Where a lesson was left off, or else a fresh morning of it.
pub fn Diary.next(self, lesson: Lesson) -> MorningId {
  @entries.last_where(
    entry => entry.id.lesson == lesson and not entry.moves.has(:greet_sunrise)
  )?.id else @fresh(lesson)
}
