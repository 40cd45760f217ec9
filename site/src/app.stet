import widgets/dialog
import widgets/toasts
import ./copying { BrowserCopier, Copier }
import ./game
import ./invitation { Card }
import ./keys
import ./looking { Banner, LookingBack }
import ./masthead { Masthead }
import ./night_turn { NightTurn }
import ./places { Places }
import ./practice { PracticeTurn }
import ./scene { Scene }
import ./screen
import ./shown
import ./sky { Sky }
import ./sound
import ./strip { Strip }
import ./tally { Tally }

with Copier = BrowserCopier {}

// Nothing else saves, so the code that looks back, practises or opens a link can't.
claim never uses Storage.set except [game.play_tonight, game.next_wave, game.start, sound.toggle]

// The sky hints at morning as the waves pass, but the sun only rises on a herd that held out.
live dawn = if shown.is_dawn {
  1.0
} else {
  0.2 * F64(shown.wave_number - 1) / F64(screen.journal_night.season.waves)
}

view Page() {
  <main class="dark" class.invited={screen.is_card} on.keydown={keys.press(event)}>
    <Sky dawn={@dawn}/>
    <header><Masthead/></header>
    if screen.current is :card(invitation) { <Card invitation={invitation}/> } else { <Board/> }
    <dialog.ConfirmDialog/>
    <toasts.ToastList/>
  </main>
}

// The ring stays drawn from one of these screens to the next, so that its oxen glide.
view Board() {
  <div class="standing">
    match screen.current {
      :looking(look) | :practice(look, _) => <Banner look={look}/>
      :night | :card(_) => <Tally/>
    }
  </div>
  <div class="field"><Scene/><Places/></div>
  <div class="side">
    <Strip/>
    match screen.current {
      :looking(look) => <LookingBack look={look}/>
      :practice(_, practice) => <PracticeTurn practice={practice}/>
      :night | :card(_) => <NightTurn/>
    }
  </div>
}
