// The question that the player has put to the teacher, and his answer.
import ./game
import ./rules/horns { Section }
import ./rules/questions { Answer, Question, Step, answer, explain }
import ./sounding
import ./told

// `asked_from` is the id of the button that asked, which gets the focus back afterward.
pub data Reply { question: Question, answer: Answer, steps: List<Step>, asked_from: Text }

pub var shown: Reply? = none

pub live can_ask = sounding.stance == :resting and not game.morning.is_over

task drop_stale_answer {
  restart on game.id, sounding.stance, game.morning.clues, game.morning.is_over

  @shown = none
}

pub fn ask(question: Question, asked_from: Str) {
  // The horns, the cloth, the chalk, the tea and the wins change only by being saved.
  claim never uses Storage

  if not @can_ask { return }
  (lesson, clues) = (game.morning.lesson, told.stamped)
  given = answer(lesson, clues, question)
  steps = if given is :certain(_, reason) { explain(lesson, clues, reason) } else { [] }
  @shown = Reply { question, answer: given, steps, asked_from }
  Window.scroll_into_view("reply")
  Window.focus("reply-words")
}

pub fn close() {
  claim never uses Storage

  reply = @shown.take() else return
  Window.focus(reply.asked_from)
}

pub fn cites(place: Int) -> Bool { @shown?.steps.any(step => step.place == place) else false }

pub fn is_about(section: Section) -> Bool { @shown?.question.is_about(section) else false }
