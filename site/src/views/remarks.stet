// The teacher's words, and the arrows that step through his hints.
import ../asking
import ../hint_words { describe, describe_fact }
import ../hinting
import ../rules/hints { Hint }
import ../rules/insights { Fact }
import ../story
import ../told
import ./steps { Steps }
import ./verdict { Verdict }

pub view Remarks() {
  // These come before his words, so that they stay under the finger when the words grow longer.
  if hinting.given > 1 {
    <Steps
      noun="hint"
      has_earlier={hinting.can_step(-1)}
      has_later={hinting.can_step(1)}
      aria-label="His hints"
      on.step={hinting.step(value)}
    >
      "Hint {hinting.place}"
    </Steps>
  }
  <div class="words" role="status">
    if told.revealed is not none { <Verdict/> }
    if hinting.shown is some(hint) { <SpokenHint hint={hint}/> } else { <p>{story.line}</p> }
  </div>
}

view SpokenHint(hint: Hint) {
  live facts: List<Fact> = if hint is :facts(certain) { certain } else { [] }
  live ending = if hinting.is_followed { "” The horns lie ready." } else { "”" }

  <p>
    "“{describe(hint)}{if @facts.is_empty() { @ending } else { "" }}"
    for i, fact in @facts key fact.kind {
      closing = if i == @facts.size - 1 { @ending } else { "" }
      " " <span class="fact">"{describe_fact(fact)}{closing} " <Why fact={fact}/></span>
    }
  </p>
}

view Why(fact: Fact) {
  <button
    id="why-{fact.kind.name}"
    class="why plain"
    aria-label="Why? The {fact.kind.plural}"
    on.click={asking.ask(:sections(fact.kind, fact.first, fact.second), "why-{fact.kind.name}")}
  >
    "Why?"
  </button>
}
