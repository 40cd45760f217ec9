// The night that's being played, the wave that's being looked back at, and what the views read from
// it.
import widgets/toasts
import ./address
import ./hand
import ./herd { Place, Swap }
import ./journal { Look, Viewpoint }
import ./measure { readings_of, wall_of }
import ./night { NightNumber, Season }
import ./saving
import ./sound
import ./wave { Move }

pub live is_card_showing = address.invitation is not none and @look is none
pub live is_friends = address.invitation?.played is not none

// The night whose journal is read.
pub live journal_night = address.invitation?.played else saving.tonight

// While there's one of these, the page shows it in place of tonight's wave.
pub var look: Look? = none

pub live shown = if @look is some(look) { look.wave() } else { saving.tonight.wave }
pub live wave_number = @look?.number else saving.tonight.wave_number()
pub live calves = @look?.calves else saving.tonight.calves()

pub live has_charged = if @look is some(look) {
  look.practice?.has_charged else false
} else {
  saving.tonight.has_charged
}

pub live is_dawn = @look is none and saving.tonight.stage() == :dawn
pub live is_viewing = @look is some(look) and look.practice is none
pub live is_locked = @is_viewing or @has_charged

pub live standing = @shown.herd()
pub live strengths = wall_of(@standing)
pub live readings = readings_of(@standing)
pub live packs = @shown.packs
pub live held = @shown.held()

pub fn letter_at(place: Place) -> Text { @standing.oxen[place].initial() }

pub fn is_marked(place: Place) -> Bool { @is_viewing and @shown.has_moved(place) }

// No move reaches a night that isn't showing.
pub fn play(move: Move) {
  hand.put_back()
  if @look is none and address.invitation is none { play_tonight(move) } else { practise(move) }
}

fn practise(move: Move) {
  before = copy @look
  if edit @look is some(look) { look.play(move) }
  if @look != before { sound_for(move) }
}

fn play_tonight(move: Move) {
  address.forget_link()
  if saving.play(move) { sound_for(move) }
}

// How often the player has asked for a hint that wasn't needed, since the night last changed.
pub var needless_hints = 0

task forget_needless_hints {
  restart on saving.tonight

  @needless_hints = 0
}

pub fn ask_for_hint() {
  if saving.tonight.is_hint_needless() { @needless_hints += 1 } else { play(:hint) }
}

fn sound_for(move: Move) {
  if move == :charge { sound.charge(@shown.holds()) } else { sound.chime(@readings.size) }
}

pub fn next_wave() {
  address.forget_link()
  saving.next_wave()
}

pub fn start(season: Season, number: NightNumber) {
  back_to_night()
  saving.start(season, number)
}

pub fn look_at(number: Int) {
  hand.put_back()
  @look = Look.of(@journal_night, number)
}

pub fn look_from(viewpoint: Viewpoint) {
  hand.put_back()
  if edit @look is some(look) { look.see(viewpoint) }
}

pub fn try_again() {
  if edit @look is some(look) { look.try_again() }
}

pub fn stop_looking() {
  hand.put_back()
  @look = none
}

pub fn back_to_night() {
  stop_looking()
  address.forget_link()
}

// A link that's pasted over this page's address doesn't reload it.
task follow_link {
  restart on address.invitation, address.is_link_unreadable

  stop_looking()
}

// If another tab begins a new night, the wave that's showing has left the journal.
task follow_night {
  restart on saving.tonight

  if @look is some(look) and @journal_night.charged_wave(look.number) != look.played {
    @look = none
  }
}

// Whether an ox can be moved now. If the swaps have run out, this tells the player.
fn ask_to_move() -> Bool {
  if @is_locked { return false }
  if @shown.swaps_left() > 0 { return true }
  toasts.show("Both swaps are used. Undo one to try another.", duration: 3s)
  false
}

// The first choice picks an ox, and the second swaps it, or puts it back if it's the same one.
pub fn choose(place: Place) {
  match hand.picked {
    some(first) => play(:swap(Swap { first, second: place }))
    none => if ask_to_move() { hand.pick(place) }
  }
}

pub fn lift(place: Place) {
  if ask_to_move() { hand.lift(place) }
}

pub fn drop() {
  if hand.let_go() is some(swap) { play(:swap(swap)) }
}
