// The teacher's answer to a question, with the medallions of its reason.
import icons { Icon }
import ../art/medallion { Medallion }
import ../asking { Reply }
import ../hint_words { describe_pattern }
import ../rules/questions { Answer, Question, Step }
import ../words
import ./cloth { Charms }

pub view ReplyCard(reply: Reply) {
  <section id="reply" class="reply" aria-label="His answer" on.keydown.escape={asking.close()}>
    <p id="reply-words" tabindex="-1">"“{describe(reply.question, reply.answer)}”"</p>
    <button class="ghost icon" aria-label="Close his answer" on.click={asking.close()}>
      <Icon name={icons.x}/>
    </button>
    if not reply.steps.is_empty() {
      <ol aria-label="His reason">
        for step in reply.steps key step.place { <Cited step={step}/> }
      </ol>
    }
  </section>
}

view Cited(step: Step) {
  live meaning = if step.ways.size == 1 { "It can mean only one thing:" } else { "It could mean" }

  <li>
    <Medallion clue={step.clue}/>
    <div role="img" aria-label={step.clue.pair.name()}>
      <Charms horn={step.clue.pair.upper}/>
      <Charms horn={step.clue.pair.lower}/>
    </div>
    <p>
      <b>"Medallion {step.place + 1}: {words.rings(step.clue.rings)}. "</b>
      "{@meaning} {step.ways.map(way => describe_pattern(way)).join("; or ")}."
    </p>
  </li>
}

fn describe(question: Question, answer: Answer) -> Text {
  subject = match question {
    :sections(kind, first, second) => "The {first.name} and {second.name} {kind.plural}"
    :pair(pair) => "The horns {pair.upper.name()} and {pair.lower.name()}"
  }

  match answer {
    :one_of(values) => "{subject} could {outcomes(question, values)}."
    :certain(value, reason) =>
      "{subject} are certain to {outcomes(question, [value])}, by {grounds(reason)}."
  }
}

fn outcomes(question: Question, values: [Int]) -> Text {
  gaps = values.filter(value => value > 0)
  (level, apart) = match question {
    :sections(_, _, _) => ("be {words.apart([0])}", "be {words.apart(gaps)}")
    :pair(_) => ("be {words.rings(0)}", "make {words.one_of(gaps, "ring")}")
  }

  if gaps.is_empty() { level } else if values.has(0) { "{level}, or {apart}" } else { apart }
}

fn grounds(reason: [Int]) -> Text {
  match reason {
    [] => "the smith’s measures alone"
    [place] => "medallion {place + 1}"
    else => "medallions {words.listed(reason.map(place => place + 1), "and")}"
  }
}
