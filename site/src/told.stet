// What the page may tell so far. A move counts, and is saved, from the moment that it's made, but
// its news waits for the monks. So the cloth, the verdict and the chooser all go by this file.
import ./game
import ./rules/diary { MorningId }
import ./rules/horns { Muddle }
import ./rules/lessons { Lesson }
import ./rules/morning { Clue, Morning, rings_heard }
import ./saving
import ./sounding

// A morning's cloth and true lengths, and each lesson's count of wins.
pub data Told { clues: List<Clue>, revealed: Muddle?, wins: List<Int> }

live saved_wins = Lesson.all.map(lesson => saving.diary.wins(lesson))

// All that's so, less the news of any note that the monks are still playing in this morning.
pub fn about(id: MorningId, morning: Morning) -> Told {
  var told = Told { clues: morning.clues, revealed: morning.revealed(), wins: @saved_wins }
  if id == game.id and sounding.under_way is some(note) {
    match note.occasion {
      :new_trial => told.clues.retain(clue => clue != note.clue)
      :repeated_trial => {}
      :sunrise(wins_before) => {
        told.revealed = none
        told.wins[Int(id.lesson)] = wins_before
      }
    }
  }

  told
}

live today = about(game.id, game.morning)

pub live stamped: List<Clue> = @today.clues
pub live revealed: Muddle? = @today.revealed
pub live warmth = game.morning.lesson.trials - @stamped.size
pub live all_agree = game.morning.roof.pairs().all(pair => rings_heard(@stamped, pair) == 0)

pub fn wins(lesson: Lesson) -> Int { @today.wins[Int(lesson)] }
