// The strip below the picture, with what the teacher says and the buttons that answer him.
import ../asking
import ../game
import ../told
import ./hint_button { HintButton }
import ./onward { Onward }
import ./remarks { Remarks }
import ./reply { ReplyCard }
import ./section_picker { AskAboutSections }
import ./sunrise_button { SunriseButton }

pub view Counsel() {
  <div class="counsel" tabindex="-1">
    if asking.shown is some(reply) { <ReplyCard reply={reply}/> } else { <Remarks/> }
    <div class="answers">
      if not game.morning.is_over {
        if asking.shown is none { <HintButton/> }
        <AskAboutSections key={game.id}/>
        <SunriseButton/>
      } else if told.revealed is not none {
        <Onward/>
      }
    </div>
  </div>
}
