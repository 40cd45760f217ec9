import widgets/dialog
import widgets/toasts
import ./address
import ./copying { BrowserCopier, Copier }
import ./game
import ./invitation { Card }
import ./keys
import ./looking { Banner, LookingBack }
import ./masthead { Masthead }
import ./panel { PracticeTurn, Tally, Turn }
import ./places { Places }
import ./saving
import ./scene { Scene }
import ./sky { Sky }
import ./sound
import ./strip { Strip }

with Copier = BrowserCopier {}

// Nothing else saves, so the code that looks back, practises or opens a link can't.
claim never uses Storage.set except [game.play_tonight, game.next_wave, game.start, sound.toggle]

// The sky hints at morning as the waves pass, but the sun only rises on a herd that held out.
live dawn = if game.is_dawn {
  1.0
} else {
  0.2 * F64(game.wave_number - 1) / F64(game.journal_night.season.waves)
}

view Page() {
  <main class="dark" class.invited={game.is_card_showing} on.keydown={keys.press(event)}>
    <Sky dawn={@dawn}/>
    <header><Masthead/></header>

    // The player's own night may be the one in the link, so its ring would give the link's away.
    if game.is_card_showing and address.invitation is some(invitation) {
      <Card invitation={invitation}/>
    } else {
      <Board/>
    }
    <dialog.ConfirmDialog/>
    <toasts.ToastList/>
  </main>
}

view Board() {
  <div class="standing">
    if game.look is some(look) { <Banner look={look}/> } else { <Tally/> }
  </div>
  <div class="field"><Scene/><Places/></div>
  <div class="side">
    <Strip/>
    if game.look?.practice is some(practice) {
      <PracticeTurn practice={practice}/>
    } else if game.look is some(look) {
      <LookingBack look={look}/>
    } else {
      <Turn/>
    }
  </div>
}
