import ./game
import ./scene { Scene }
import ./sky { Sky }

// The sky hints at morning as the waves pass, but the sun only rises on a herd that held out.
live dawn = if game.tonight.stage() == :dawn {
  1.0
} else {
  0.4 * F64(game.tonight.wave_number() - 1) / F64(game.tonight.season.waves)
}

view Page() {
  <main class="dark">
    <Sky dawn={@dawn}/>
    <header><h1>"The Musk Ox Ring"</h1></header>
    <div class="field"><Scene/></div>
  </main>
}
