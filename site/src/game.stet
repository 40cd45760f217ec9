// The player's moves, and which wave each one goes to.
import widgets/toasts
import ./address
import ./hand
import ./herd { Place, Swap }
import ./night { NightNumber, Season }
import ./saving
import ./screen
import ./shown
import ./sound
import ./wave { Move }

// Every move comes through here, even from the keys for Undo, which work on any screen. So none can
// reach a night that's hidden.
pub fn play(move: Move) {
  hand.put_back()
  has_changed = match screen.current {
    :night => play_tonight(move)
    :practice(_, _) => screen.practise(move)
    :card(_) | :looking(_) => false
  }

  if has_changed { sound.after(move) }
}

fn play_tonight(move: Move) -> Bool {
  address.forget_link()
  saving.play(move)
}

pub fn next_wave() {
  address.forget_link()
  saving.next_wave()
}

pub fn start(season: Season, number: NightNumber) {
  screen.back_to_night()
  saving.start(season, number)
}

// Whether an ox can be moved now. If the swaps have run out, this tells the player.
fn ask_to_move() -> Bool {
  if shown.is_locked { return false }
  if shown.wave.swaps_left() > 0 { return true }
  toasts.show("Both swaps are used. Undo one to try another.", duration: 3s)
  false
}

// The first choice picks an ox, and the second swaps it, or puts it back if it's the same one.
pub fn choose(place: Place) {
  match hand.picked {
    some(first) => play(:swap(Swap { first, second: place }))
    none => if ask_to_move() { hand.pick(place) }
  }
}

pub fn lift(place: Place) {
  if ask_to_move() { hand.lift(place) }
}

pub fn drop() {
  if hand.let_go() is some(swap) { play(:swap(swap)) }
}
