// The lengths that the smith made for the lesson.
import ../game
import ../rules/horns { Kind }

pub view Measures() {
  <div class="measures">
    <span>"The smith’s measures, in extra fingers of length:"</span>
    for kind in Kind.all {
      <span class="kind">
        <b>{kind.plural}</b>
        for i, fingers in game.morning.lesson.measures(kind) key i { " " <i>"+{fingers}"</i> }
      </span>
    }
  </div>
}
