// The lengths that the player has guessed and chalked beside the sections. They needn't be right.
import json { Json }
import ./horns { Fingers, Horn, Kind, Pair, Section }
import ./lessons { Lesson }

pub data Mark { section: Section, fingers: Fingers }
pub data Chalk { marks: List<Mark> = [] }

pub Mark is Json
pub Chalk is Json

pub fn Chalk.fingers(self, section: Section) -> Fingers? {
  @marks.first_where(mark => mark.section == section)?.fingers
}

// Moves a mark on to the next longer of the smith's measures, or rubs it out after the longest.
pub fn Chalk.advance(edit self, lesson: Lesson, section: Section) {
  current: Int = @fingers(section).map(fingers => Int(fingers)) else -1
  @marks.retain(mark => mark.section != section)
  fingers = lesson.measures(section.kind).filter(measure => measure > current).min() else return
  @marks.push(Mark { section, fingers })
}

pub fn Chalk.length(self, horn: Horn) -> Int? {
  var total = 0
  for kind in Kind.all { total += try @fingers(horn.section(kind)) }
  total
}

// The rings that two horns would make if the chalk were right. It takes all six marks.
pub fn Chalk.rings(self, pair: Pair) -> Int? {
  ((try @length(pair.upper)) - (try @length(pair.lower))).abs()
}
