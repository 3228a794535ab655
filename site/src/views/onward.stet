// The links to other mornings, once this one is over.
import ../address
import ../game
import ../rules/lessons { Lesson }
import ../saving

pub view Onward() {
  live harder: Lesson? = if game.morning.is_won() {
    Lesson.all.get(Int(game.id.lesson) + 1)
  } else {
    none
  }

  <a
    class="button"
    class.primary={@harder is none}
    href={address.of(saving.diary.fresh(game.id.lesson))}
  >
    "Another morning"
  </a>
  if @harder is some(lesson) {
    <a class="button primary" href={address.of(saving.diary.next(lesson))}>
      "Next: {lesson.title}"
    </a>
  }
}
