// The title, and the buttons that open each dialog.
import icons { Icon }
import ./game
import ./new_night { NewNight }

pub type Sheet = new_night

var showing: Sheet? = none

pub fn open(sheet: Sheet) { @showing = sheet }

pub view Masthead() {
  <h1>"The Musk Ox Ring"</h1>
  <p>"{game.tonight.season.title} · night {game.tonight.number}"</p>
  <div class="tools">
    <button class="small" on.click={open(:new_night)}>
      <Icon name={icons.moon_star}/>"New night"
    </button>
  </div>
  if @showing == :new_night { <NewNight on.close={@showing = none}/> }
}
