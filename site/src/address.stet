// Each morning has an address, so that it can be bookmarked or sent to a friend.
import router
import ./rules/diary { MorningId, MorningNumber }
import ./rules/lessons { Lesson }

pub fn of(id: MorningId) -> Href { "?lesson={id.lesson.name}&morning={id.number}" }

pub fn open(id: MorningId) {
  // A morning and the wins change only by being saved.
  claim never uses Storage

  router.push(of(id))
}

// The morning that the page's address names, if it names one.
pub fn current() -> MorningId? {
  lesson = try Lesson.from_name(try router.query("lesson"))
  number = try (try router.query("morning")).to_int()
  MorningId { lesson, number: try MorningNumber.of(number) }
}
