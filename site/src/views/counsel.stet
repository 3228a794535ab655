// The teacher's words, the buttons that answer them, and the smith's measures.
import icons { Icon }
import widgets/dialog
import ../address
import ../asking
import ../game
import ../hint_words { describe, describe_fact }
import ../hinting
import ../looking_back
import ../moves
import ../rules/horns { Kind }
import ../rules/insights { Fact }
import ../rules/lessons { Lesson }
import ../saving
import ../sounding
import ../story
import ../told
import ./reply { ReplyCard }
import ./section_picker { AskAboutSections }
import ./steps { Steps }

pub view Counsel() {
  <div class="counsel" tabindex="-1">
    if asking.shown is some(reply) { <ReplyCard reply={reply}/> } else { <Remarks/> }
    <div class="answers">
      if not game.morning.is_over {
        if asking.shown is none { <HintButton/> }
        <AskAboutSections key={game.id}/>
        <button
          class.primary={told.all_agree or told.warmth == 0}
          aria-disabled={sounding.stance != :resting}
          on.click={call_sunrise()}
        >
          <Icon name={icons.sunrise}/>"Greet the sunrise"
        </button>
      } else if told.revealed is not none {
        <Onward/>
      }
    </div>
  </div>
}

view Remarks() {
  // These come before his words, so that they stay under the finger when the words grow longer.
  if hinting.given > 1 {
    <Steps
      noun="hint"
      has_earlier={hinting.can_step(-1)}
      has_later={hinting.can_step(1)}
      aria-label="His hints"
      on.step={hinting.step(value)}
    >
      "Hint {hinting.place}"
    </Steps>
  }
  <div class="words" role="status">
    if told.revealed is not none { <Verdict/> }
    if hinting.shown is some(hint) and hint is :facts(facts) {
      <p>
        "“{describe(hint)}"
        for i, fact in facts key fact.kind {
          closing = if i == facts.size - 1 { "”" } else { "" }
          " " <span class="fact">"{describe_fact(fact)}{closing} " <Why fact={fact}/></span>
        }
      </p>
    } else {
      <p>{story.line}</p>
    }
  </div>
}

view Why(fact: Fact) {
  <button
    id="why-{fact.kind.name}"
    class="why plain"
    aria-label="Why? The {fact.kind.plural}"
    on.click={asking.ask(:sections(fact.kind, fact.first, fact.second), "why-{fact.kind.name}")}
  >
    "Why?"
  </button>
}

const double_press_ms = 500.0

// This stays one button as its job changes, so that it keeps the keyboard's focus.
view HintButton() {
  var last_click_ms: F64? = none
  live is_last = hinting.shown is not none and not hinting.has_more
  live is_dimmed = sounding.stance != :resting or hinting.is_followed

  // This goes by the clock, so as not to rely on a browser's counting taps as it does clicks.
  fn is_second_half(event: PointerEvent) -> Bool {
    is_by_key = event.click_count == 0
    if is_by_key { return false }
    earlier = @last_click_ms
    @last_click_ms = event.time_stamp
    earlier is some(time) and event.time_stamp - time < double_press_ms
  }

  fn press(event: PointerEvent) {
    if is_second_half(event) or @is_dimmed { return }
    if @is_last { hinting.follow() } else { hinting.ask() }
  }

  <button aria-disabled={@is_dimmed} on.click={press(event)}>
    <Icon name={icons.message_circle}/>
    if @is_last {
      "Lay them out"
    } else if hinting.has_more {
      "Tell me more"
    } else {
      "Ask for a hint"
    }
  </button>
}

view Verdict() {
  live sort = if looking_back.seen?.certainty == :lucky { "lucky" } else { "sure" }

  <h2>
    if game.morning.is_won() {
      "Matched in {told.stamped.size.with_noun("trial", "trials")}: a {@sort} win."
    } else {
      "Not this morning."
    }
  </h2>
}

view Onward() {
  live harder: Lesson? = if game.morning.is_won() {
    Lesson.all.get(Int(game.id.lesson) + 1)
  } else {
    none
  }

  <a
    class="button"
    class.primary={@harder is none}
    href={address.of(saving.diary.fresh(game.id.lesson))}
  >
    "Another morning"
  </a>
  if @harder is some(lesson) {
    <a class="button primary" href={address.of(saving.diary.next(lesson))}>
      "Next: {lesson.title}"
    </a>
  }
}

action call_sunrise() {
  skip if running

  if sounding.stance != :resting { return }
  if not told.all_agree {
    is_sure = await dialog.confirm(
      "Greet the sunrise with these horns?",
      detail: "You haven’t heard every pair agree. If they all match you still win, but the morning ends either way.",
      accept: "Blow the horns",
      decline: "Not yet",
    )
    if not is_sure { return }
  }

  moves.greet_sunrise()
}

pub view Measures() {
  <div class="measures">
    <span>"The smith’s measures, in extra fingers of length:"</span>
    for kind in Kind.all {
      <span class="kind">
        <b>{kind.plural}</b>
        for i, fingers in game.morning.lesson.measures(kind) key i { " " <i>"+{fingers}"</i> }
      </span>
    }
  </div>
}
