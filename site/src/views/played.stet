// The chooser's list of the mornings that are kept.
import ../game
import ../rules/diary { MorningId }
import ../rules/lessons { Deck, Lesson }
import ../rules/standing { Standing, standing_of }
import ../saving
import ../told

// The rows share a deck for each lesson, which makes a hundred of them quick to deal.
live decks = Lesson.all.map(lesson => Deck(lesson))

pub view Played(on.choose: MorningId) {
  live ids = saving.diary.played()

  <h3 id="your-mornings">"Your mornings"</h3>
  if @ids.is_empty() {
    <p class="muted">"No morning has been played yet."</p>
  } else {
    <ol class="played" aria-labelledby="your-mornings">
      for id in @ids key "{id.lesson.name} {id.number}" {
        <li><Row id={id} on.choose={on.choose(id)}/></li>
      }
    </ol>
  }
}

view Row(id: MorningId, on.choose) {
  live standing = how_it_stands(id)
  live is_open = id == game.id

  <button class="plain" aria-current={@is_open} on.click={on.choose()}>
    <strong>"{id.lesson.title}, morning {id.number}"</strong>
    if @is_open { " " <span class="open">"Open now"</span> }
    " "
    <small>
      <b class="outcome {@standing.outcome.name}">{@standing.outcome.name}</b>
      ", {@standing.trials.with_noun("trial", "trials")}, {matches(@standing, id.lesson.pair_count)}"
    </small>
  </button>
}

fn how_it_stands(id: MorningId) -> Standing {
  deck = @decks[Int(id.lesson)]
  morning = game.as_left(deck, id.number)
  so_far = told.about(id, morning)
  standing_of(deck, morning.roof, so_far.clues, so_far.revealed)
}

fn matches(standing: Standing, pair_count: Int) -> Text {
  if pair_count > 1 {
    verb = if standing.is_settled { "match" } else { "known to match" }
    "{standing.matching} of {pair_count} pairs {verb}"
  } else if not standing.is_settled {
    "its pair isn’t known to match"
  } else if standing.matching == 1 {
    "its pair matches"
  } else {
    "its pair doesn’t match"
  }
}
