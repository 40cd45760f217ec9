// The title, and the buttons that open each dialog.
import icons { Icon }
import ./address
import ./focus { Spot }
import ./help { Help }
import ./journal_sheet { JournalSheet }
import ./new_night { NewNight }
import ./saving
import ./screen
import ./sound
import ./word_finder { WordFinder }

// A dialog gives the focus back to the button that opened it, unless a night begins and
// `focus_after` names another spot.
pub type Sheet = help | words | journal | new_night(focus_after: Spot?)

var showing: Sheet? = none

pub fn open(sheet: Sheet) { @showing = sheet }

// A dialog mustn't hide the card of a link that has just been opened.
task make_way {
  restart on address.invitation

  @showing = none
}

pub view Masthead() {
  <h1>"The Musk Ox Ring"</h1>
  if not screen.is_card {
    <p>"{screen.journal_night.season.title} · night {screen.journal_night.number}"</p>
  }
  <div class="tools">
    <button class="small" on.click={open(:help)}><Icon name={icons.book_open}/>"Rules"</button>
    <button class="small" on.click={open(:words)}><Icon name={icons.search}/>"Words"</button>
    if not screen.is_card {
      <button id={focus.id(:journal)} class="small" on.click={open(:journal)}>
        <Icon name={icons.notebook_text}/>"Journal"
      </button>
    }
    <button class="small" on.click={open(:new_night(none))}>
      <Icon name={icons.moon_star}/>"New night"
    </button>
    <button
      class="small icon"
      aria-label="Sound"
      aria-pressed={sound.is_on}
      on.click={sound.toggle()}
    >
      <Icon name={if sound.is_on { icons.volume_2 } else { icons.volume_x }}/>
    </button>
  </div>
  if address.is_link_unreadable {
    <p class="warning" role="alert">"That link couldn't be read."</p>
  }
  if saving.is_night_unreadable {
    <p class="warning" role="alert">"Your saved night couldn't be read, so this is a new one."</p>
  }
  if @showing is some(sheet) {
    match sheet {
      :help => <Help on.close={@showing = none}/>
      :words => <WordFinder on.close={@showing = none}/>
      :journal => <JournalSheet on.close={@showing = none}/>
      :new_night(focus_after) => <NewNight
        on.close={@showing = none}
        on.begin={if focus_after is some(spot) { focus.move_to(spot) }}
      />
    }
  }
}
