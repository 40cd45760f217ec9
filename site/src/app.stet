import widgets/dialog
import widgets/toasts
import ./game
import ./keys
import ./looking { Banner, LookingBack }
import ./masthead { Masthead }
import ./panel { PracticeTurn, Tally, Turn }
import ./places { Places }
import ./scene { Scene }
import ./sky { Sky }
import ./strip { Strip }

// The sky hints at morning as the waves pass, but the sun only rises on a herd that held out.
live dawn = if game.is_dawn {
  1.0
} else {
  0.2 * F64(game.wave_number - 1) / F64(game.tonight.season.waves)
}

view Page() {
  <main class="dark" on.keydown={keys.press(event)}>
    <Sky dawn={@dawn}/>
    <header><Masthead/></header>
    <div class="standing">
      if game.look is some(look) { <Banner look={look}/> } else { <Tally/> }
    </div>
    <div class="field"><Scene/><Places/></div>
    <div class="side">
      <Strip/>
      if game.look?.practice is some(practice) {
        <PracticeTurn practice={practice}/>
      } else if game.look is some(look) {
        <LookingBack look={look}/>
      } else {
        <Turn/>
      }
    </div>
    <dialog.ConfirmDialog/>
    <toasts.ToastList/>
  </main>
}
