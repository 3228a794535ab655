import ./roof { Roof }

test "a mark takes each of the smith's measures once, and leaves the other marks alone" {
  (mouth, middle) = (Section { kind: :mouth, charm: :sun }, Section { kind: :middle, charm: :sun })
  var chalk = Chalk {}, seen = List<Fingers?>()
  chalk.advance(:heirlooms, middle)
  for _ in 0..5 {
    chalk.advance(:heirlooms, mouth)
    seen.push(chalk.fingers(mouth))
    expect chalk.fingers(middle) == 0
  }

  expect seen == [0, 1, 2, none, 0]
}

test "the true lengths can always be chalked, and then fit the tea" {
  lesson = each(Lesson.first, Lesson.twins, Lesson.festival, Lesson.heirlooms)
  pairs = Roof(lesson.pair_count).pairs()
  for muddle in lesson.muddles() {
    var chalk = Chalk {}
    for pair in pairs {
      for section in pair.sections() {
        expect chalk.rings(pair) is none
        for _ in lesson.measures(section.kind) {
          if chalk.fingers(section) != muddle.fingers(section) { chalk.advance(lesson, section) }
        }
      }

      expect chalk.rings(pair) == muddle.rings(pair)
    }
  }
}
