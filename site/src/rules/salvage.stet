// Reading the diary back from the browser, where it may have been damaged.
import json { Json }
import ./chalk { Mark }
import ./diary { Diary, Entry, MorningId, Move, has_no_repeats }
import ./horns { Charm, Kind }
import ./roof { Roof, can_build }

// The fields that saved text must have. The diary's own types would give a lost one its default.
data ChalkFields is Json { marks: List<Mark> }
data EntryFields is Json { moves: List<Move>, chalk: ChalkFields }
data DiaryFields is Json { entries: List<EntryFields>, won: List<MorningId> }

// The slot asks for an optional, but any text gives a diary.
pub fn read_diary(text: Str) -> Diary? {
  keep_playable(read_whole<Diary, DiaryFields>(text) else read_in_pieces(text))
}

fn read_whole<T: Json + Owned, Fields: Json>(text: Str) -> T? {
  if json.try_decode<Fields>(text) is none { none } else { json.try_decode<T>(text) }
}

fn read_in_pieces(text: Str) -> Diary {
  objects = enclosed(text, '{', '}')
  Diary {
    entries: objects.filter_map(object => read_whole<Entry, EntryFields>(object)),
    won: wins_in(text),
    was_damaged: true,
  }
}

// A win is written just as an entry's id is, so it's known only by where it stands:
//
//     {"entries":[{"id":ID,"moves":…},…],"won":[ID,ID]}
//
// There are two signs of that place: the name "won", and a list with nothing but ids in it. One
// wrong character can spoil either sign, but not both.
fn wins_in(text: Str) -> List<MorningId> {
  match text.cut_last_text(`"won"`).1 {
    some(after_name) => ids_in(before_any_entry(after_name))
    none =>
      enclosed(text, '[', ']').flat_map(list => json.try_decode<List<MorningId>>(list) else [])
  }
}

// If an editor has put the entries after the wins, their ids mustn't be taken for more wins. Both
// of these names come before the first of those ids, so if one is spoiled, the other ends the wins.
fn before_any_entry(text: Str) -> Str {
  starts = [`"entries"`, `"id"`].filter_map(name => text.find_bytes(name))
  text[..(starts.min() else text.size)]
}

fn ids_in(text: Str) -> List<MorningId> {
  enclosed(text, '{', '}').filter_map(object => json.try_decode<MorningId>(object))
}

// One stray quote stops a JSON parser, so this goes by brackets alone. No word in a diary has one,
// so those of an undamaged object or list pair up, whatever lies around it.
fn enclosed(text: Str, opening: u8, closing: u8) -> List<Str> {
  var parts = List<Str>(), starts = List<Int>()
  for at, byte in text.bytes {
    if byte == opening { starts.push(at) }
    if byte == closing and starts.pop() is some(start) { parts.push(text[start..at + 1]) }
  }

  parts
}

fn keep_playable(found: Diary) -> Diary {
  claim result.won == found.won
  claim has_no_repeats(result.entries)

  // A morning has all of its first playable entry, whatever the others hold, or else begins again.
  claim every id: MorningId {
    result.entry(id)
      == (found.entries.first_where(entry => entry.id == id and is_playable(entry))
        else Entry { id })
  }

  // Nothing is left out in silence, and there's no warning without a cause.
  claim result.was_damaged == (found.was_damaged or result.entries != found.entries)

  var entries = List<Entry>()
  for done, entry in found.entries {
    invariant every id: MorningId {
      entries.first_where(kept => kept.id == id)
        == found.entries[..done].first_where(other => other.id == id and is_playable(other))
    }

    if is_playable(entry) and entries.all(kept => kept.id != entry.id) { entries.push(entry) }
  }

  was_damaged = found.was_damaged or entries.size < found.entries.size
  Diary { ..found, entries, was_damaged }
}

// A replay would skip a move that the lesson doesn't have, and go on with the wrong horns.
fn is_playable(entry: Entry) -> Bool {
  lesson = entry.id.lesson
  roof = Roof(lesson.pair_count)
  entry.moves.all(move => can_make(roof, move))
    and entry.chalk.marks.all(
      mark => roof.uses(mark.section.charm) and lesson.measures(mark.section.kind).has(mark.fingers)
    )
}

fn can_make(roof: Roof, move: Move) -> Bool {
  claim if move is :lay_out(pair) { result == can_build(pair, roof.pair_count()) }

  match move {
    :swap(_, first, second) => are_two_of(roof, first, second)
    :lay_out(pair) =>
      Kind.all.all(kind => are_two_of(roof, pair.upper.charm(kind), pair.lower.charm(kind)))
    :sound(mat) => 0 <= mat < roof.pair_count()
    :greet_sunrise => true
  }
}

fn are_two_of(roof: Roof, first: Charm, second: Charm) -> Bool {
  first != second and roof.uses(first) and roof.uses(second)
}
