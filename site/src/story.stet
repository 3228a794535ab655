// What's said and done on the roof, as the morning goes on. hint_words.stet has his hints.
import ./game
import ./rules/certainty { Certainty }
import ./rules/hindsight { Hindsight }
import ./rules/lessons { Lesson }
import ./sounding
import ./told
import ./words

pub live line: Text = match sounding.stance {
  :drawing_out => "Tashi and Norbu draw the horns out, and seat each joint with a quarter turn."
  :blowing => "They take one breath together, and hold the note dead level."
  :resting => if game.morning.is_over { @ending } else { @remark }
}

live ending: Text = if game.morning.is_won() {
  "Every pair speaks with one voice, and the call carries down the valley. He smiles, and drinks his tea{if told.warmth > 0 { " while it’s still warm" } else { ", cold as it is" }}."
} else {
  "The note wavers, and Tashi lips it into tune, as he has on other mornings. “No harm done. It’s light enough to measure them now, so look where the lengths were.”"
}

live remark: Text = if told.all_agree {
  "The tea lay still for every pair, and he smiles. “There. Now we can greet the sunrise.”"
} else if told.warmth == 0 {
  "“The butter has set, and the tea will say no more. Read the cloth, lay the horns as you think best, and we’ll greet the sunrise.”"
} else if sounding.note is some(note) and note.occasion == :repeated_trial {
  "“The same two horns, so the same answer: {words.rings(note.clue.rings)}. That one cost us no tea.”"
} else if game.morning.lesson.pair_count == 1 and told.stamped.last()?.rings == 0 {
  "“Those two agreed before you took them apart. Press their medallion to lay them out again.”"
} else if told.stamped.last() is some(clue) {
  "“{reading(clue.rings)}”{if told.stamped.size == 1 { " Pick two sections of one kind to swap them." } else { "" }}"
} else {
  "“{opening(game.morning.lesson)}”"
}

fn reading(rings: Int) -> Text {
  if rings == 0 {
    return "Still as a lake. Those two agree, but so must the horns that are left."
  }

  "{words.rings(rings)}, so one horn is {words.fingers(rings)} longer. Which one, the tea won’t say."
}

table opening(lesson: Lesson) -> Str {
  :first     => "You polished them beautifully, and now nobody knows which piece goes where. My ears are gone, but my tea hears well. Sound the pair, and we’ll count the rings."
  :twins     => "Four horns today, and each needs a partner of its own length. Change one thing at a time, and watch what the rings do."
  :festival  => "Six horns for the festival. They can’t all be twins, so remember that a long mouth and a long middle make up for a long bell."
  :heirlooms => "These were my own teacher’s, and have been mended so often that hardly two pieces are alike. Read the smith’s measures first."
}

// What he says of the cloth, and then of the winning horns, when he looks back.
pub fn review(seen: Hindsight) -> Text {
  cloth = if seen.enough_after is some(number) {
    "The cloth first held all that you needed after medallion {number}."
  } else {
    "By itself, the cloth never held all that you needed."
  }

  if not game.morning.is_won() { return cloth }
  "{cloth} {about_win(seen.certainty, seen.enough_after is not none)}"
}

table about_win(certainty: Certainty, was_enough: Bool) -> Str {
  :certain | _     => "Your horns match in every muddle that fits it."
  :sure    | _     => "Your horns would lose only in muddles that begin with every pair matched. I count those, since the cloth doesn’t rule them out. But no morning begins that way, so your win was sure."
  :lucky   | true  => "It made other horns certain. Yours match in only some of the muddles that fit it, and happily today’s was one."
  :lucky   | false => "Your horns match in only some of the muddles that fit it, and happily today’s was one."
}

pub table about_other_horns(certainty: Certainty) -> Str {
  :certain => "These horns would have won, and the cloth made them certain."
  :sure    => "These horns would have been a sure win, since no morning begins matched."
  :lucky   => "These horns would have won, though nobody could have been sure of it."
}
