// The dialog that says how to play.
import widgets/dialog
import widgets/shortcuts
import ../art/bowl { Bowl }
import ../keys
import ../words

pub view Help(on.close) {
  <dialog.Dialog class="help" aria-label="How to play" on.close={on.close()}>
    <h2 tabindex="-1" autofocus>"How the teacher listens"</h2>
    <p>
      "You polished the long horns and muddled their sections, which look alike but differ a little in length. "
      "By sunrise, the two horns on each mat must be equally long. "
      "No morning begins with every pair matched."
    </p>
    <div class="bowls">
      for rings in [0, 1, 4] {
        <figure>
          <Bowl rings={rings} is_trembling={false} heat={0.0} aria-label={words.rings(rings)}/>
          <figcaption>
            if rings == 0 { "They agree" } else { "{words.fingers(rings)} apart" }
          </figcaption>
        </figure>
      }
    </div>
    <ol>
      <li>
        <b>"Sound a pair. "</b>
        "The tea shows a ring for each finger’s width between the two lengths, but never which horn is longer. Each new trial cools it. Thinking doesn’t."
      </li>
      <li>
        <b>"Swap sections. "</b>
        "Pick two of one kind, or drag one onto the other. The smith’s measures, below the mats, say which lengths there are."
      </li>
      <li>
        <b>"Read the cloth. "</b>
        "Press a “?” to chalk a guess. Once a medallion’s six sections are chalked, it shows whether they fit. Long and short could always be the other way round, so just choose one."
      </li>
      <li>
        <b>"Ask him. "</b>
        "Press “Ask” on a mat, “Ask about sections”, or “Why?” in a hint. It costs no tea. He lists what’s possible, going by the cloth and the measures but never your chalk. If he’s certain, he frames the fewest medallions that show it, and says how their rings could have been made."
      </li>
      <li>
        <b>"Greet the sunrise. "</b>
        "Any arrangement that matches every pair wins, even one that you never sounded. The win is sure if your horns match in every muddle that fits the cloth and doesn’t begin matched. Otherwise it’s lucky, and counts just the same."
      </li>
      <li>
        <b>"Look back. "</b>
        "After sunrise, two arrows go through the medallions. Each shows its true lengths, and how many muddles, or ways of mixing the sections up, still fitted. He says when the cloth first held enough, and after a loss he shows horns that would have won."
      </li>
      <li>
        <b>"Go back. "</b>
        "Press the lesson’s name at the top. “Your mornings” lists the last hundred that you played, newest first, and a row opens its morning as you left it. Until sunrise a row goes by the cloth, so it may say only how many pairs are known to match."
      </li>
    </ol>
    <shortcuts.Sheet class="wide-only" commands={keys.commands}/>
    <button class="primary" on.click={on.close()}>"Back to the roof"</button>
  </dialog.Dialog>
}
