stet 56 sha384:658c0ceddce032c2ec93ad0d6c2df790ca35b82e3f3ce2910de0543e517042ed50e513aa28f6096ac7d51be6bb79e9c1

// The sites that the page may load from or send to. It checks each address against this as it runs (stet doc NEEDS, Pages).
limits site
  may connect to self

  // A morning's number is its seed, so any code that could deal could look at the true lengths.
  only site/src/rules/morning may use site/src/rules/lessons.Lesson.deal
  only site/src/rules/morning may use site/src/rules/lessons.Deck.deal
  only site/src/rules/ may use site/src/rules/lessons.Lesson.muddles
  only site/src/rules/ may use site/src/rules/lessons.Deck.muddles
  only site/src/rules/ may use site/src/rules/certainty.stet
  // So could code that played on a copy of the morning, without paying in tea.
  only site/src/game may use site/src/rules/diary.replay
  nobody may use site/src/rules/diary.moves_keep_the_secret
  // The diary counts a win before the monks have played it, so views go by what's told.
  only site/src/told may use site/src/rules/diary.Diary.wins
  // Views play only through moves.stet, so no play is saved or sounded in any other way.
  only site/src/catching_up may use site/src/saving.add_move
  only site/src/moves may use site/src/catching_up.try_move, site/src/saving.advance_chalk, site/src/saving.record_win, site/src/sounding.perform
  // Add a new question here only once `answers_keep_the_secret` covers it.
  only site/src/rules/diary may use site/src/rules/morning.stet except site/src/rules/morning.rings_heard, site/src/rules/morning.Morning.new, site/src/rules/morning.Morning.from_deck, site/src/rules/morning.Morning.trials_left, site/src/rules/morning.Morning.is_won, site/src/rules/morning.Morning.revealed, site/src/rules/morning.Morning.sunrise_call

ui site/
