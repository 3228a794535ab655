// The button and the dialog for asking about two sections. They're chosen here, because picking
// two on the mats would swap them.
import icons { Icon }
import widgets/dialog
import ../art/sections { CharmIcon }
import ../asking
import ../game
import ../rules/horns { Charm, Kind, Section }
import ../rules/questions { Question }

pub view AskAboutSections() {
  var is_choosing = false

  fn ask(question: Question) {
    @is_choosing = false
    asking.ask(question, "ask-sections")
  }

  <button
    id="ask-sections"
    aria-haspopup="dialog"
    aria-disabled={not asking.can_ask}
    on.click={@is_choosing = asking.can_ask}
  >
    <Icon name={icons.ruler}/>"Ask about sections"
  </button>
  if @is_choosing {
    <Picker on.choose={ask(value)} on.close={@is_choosing = false}/>
  }
}

view Picker(on.choose: Question, on.close) {
  var chosen: Section? = none

  fn pick(section: Section) {
    if @chosen == section {
      @chosen = none
    } else if @chosen is some(first) and first.kind == section.kind {
      on.choose(:sections(section.kind, first.charm, section.charm))
    } else {
      @chosen = section
    }
  }

  <dialog.Dialog aria-label="Ask about two sections" on.close={on.close()}>
    <h2>"How far apart are they?"</h2>
    <p role="status">
      if @chosen is some(first) {
        "The {first.name()}, and which other {first.kind.name}?"
      } else {
        "Choose two sections of one kind."
      }
    </p>
    for kind in Kind.all {
      <div class="choices" role="group" aria-label={kind.plural}>
        <b>{kind.plural}</b>
        for charm in Charm.all[..2 * game.morning.lesson.pair_count] {
          section = Section { kind, charm }
          <button
            aria-label="The {section.name()}"
            aria-pressed={@chosen == section}
            on.click={pick(section)}
          >
            <CharmIcon charm={charm}/>
          </button>
        }
      </div>
    }
    <button class="ghost" on.click={on.close()}>"Never mind"</button>
  </dialog.Dialog>
}
