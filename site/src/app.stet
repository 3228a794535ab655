import widgets/dialog
import widgets/tooltips
import ./game
import ./keys
import ./saving
import ./told
import ./views/cloth { Cloth }
import ./views/counsel { Counsel }
import ./views/header { Header }
import ./views/look_back { LookBack }
import ./views/mats { Mats }
import ./views/measures { Measures }
import ./views/scene { Scene }

// The sky pales with each trial, but keeps most of its color for the sunrise.
live dawn_percent = if game.morning.is_over {
  100
} else {
  60 * told.stamped.size / game.morning.lesson.trials
}

view Page() {
  <main class="dark" on.keydown={keys.press(event)} style.--dawn="{@dawn_percent}%">
    <div class="sky">
      <Header/>
      if saving.diary.was_damaged {
        <p class="alert warning" role="alert">
          "Some of your saved play couldn’t be read, and has been left out."
        </p>
      }
      <Cloth/>
    </div>
    <Scene/>
    <div class="workplace">
      <Counsel/>
      <LookBack/>
      <Mats/>
      <Measures/>
    </div>
    <dialog.ConfirmDialog/>
    <tooltips.Tooltips/>
  </main>
}
