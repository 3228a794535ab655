// The dialog for choosing a lesson, a morning by its number, or one that has been played.
import widgets/dialog
import ../address
import ../game
import ../rules/diary { MorningId, MorningNumber }
import ../rules/lessons { Lesson }
import ../saving
import ../told
import ./played { Played }

table summary(lesson: Lesson) -> Str {
  :first     => "Two horns, to learn how the tea speaks."
  :twins     => "Four horns, with short and long sections."
  :festival  => "Six horns, which can’t all be twins."
  :heirlooms => "Four horns, with sections of many lengths."
}

pub view Mornings(on.close) {
  var number: MorningNumber? = game.id.number
  var is_refused = false

  fn go_to(id: MorningId) {
    address.open(id)
    on.close()
  }

  fn refuse() {
    @is_refused = true
    Window.focus("morning-number")
  }

  fn submit() {
    chosen = @number else return refuse()
    go_to(MorningId { ..game.id, number: chosen })
  }

  <dialog.Dialog aria-label="Choose a morning" on.close={on.close()}>
    <h2>"Choose a morning"</h2>
    <div class="lessons">
      for lesson in Lesson.all {
        <LessonCard lesson={lesson} on.choose={go_to(saving.diary.next(lesson))}/>
      }
    </div>
    <form on.submit={submit()}>
      <label>
        "Morning number"
        // The browser's own bubble would say only that the number isn't valid.
        <input
          id="morning-number"
          inputmode="numeric"
          required
          value={edit @number}
          aria-invalid={@is_refused}
          aria-describedby={if @is_refused { "refusal" }}
          on.invalid.prevent={refuse()}
          on.input={@is_refused = false}
        />
      </label>
      <button>"Go"</button>
      <button type="button" class="ghost" on.click={on.close()}>"Close"</button>
      if @is_refused {
        <small id="refusal" class="field-error" role="alert">
          "Mornings have whole numbers, from 1."
        </small>
      }
    </form>
    <p class="muted">
      "A number deals the same muddle to everyone. To share this one, send the page’s address."
    </p>
    <Played on.choose={go_to(value)}/>
  </dialog.Dialog>
}

view LessonCard(lesson: Lesson, on.choose) {
  live wins = told.wins(lesson)
  live is_current = lesson == game.id.lesson

  // The focus ring is gold too, so on any other lesson it would look like a second choice.
  <button
    class="lesson plain"
    aria-current={@is_current}
    autofocus={@is_current}
    on.click={on.choose()}
  >
    <strong>{lesson.title}</strong>
    if @wins > 0 { <span class="wins">"{@wins} matched"</span> }
    <small>"{summary(lesson)} Tea for {lesson.trials} trials."</small>
  </button>
}
