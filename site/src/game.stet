// The night that's being played, and what the views read from it.
import storage
import widgets/toasts
import ./geometry { Point }
import ./herd { Place, Swap }
import ./night { Move, Night, NightNumber, Season }
import ./records { Records }
import ./sound
import ./wave { readings_of, wall_of }

// This night opens with words that overlap and words that wrap, so it shows a newcomer both.
const first_night = 26

live saved = storage.slot("night", Night(:autumn, first_night), on.outside_change: put_back())

// A change to the word list can make a saved night unreadable, so the scores are kept apart.
live scores = storage.slot("records", Records {})

pub live tonight = @saved.value
pub live standing = @tonight.wave.herd()
pub live strengths = wall_of(@standing)
pub live readings = readings_of(@standing)
pub live packs = @tonight.wave.packs
pub live held = @tonight.wave.held()

// The ox that's waiting for a partner to swap with, and where it is if it's being dragged.
pub var picked: Place? = none
pub var carried_to: Point? = none

pub live drop_place = if @carried_to is some(point) { geometry.place_near(point) } else { none }

pub fn letter_at(place: Place) -> Text { "{Char(@standing.oxen[place].letter)}" }

pub fn best_in(season: Season) -> Int? { @scores.value.best_in(season) }

pub fn play(move: Move) {
  put_back()
  before = copy @tonight
  @saved.change(it => it.play(move))
  played = copy @tonight
  if played == before { return }
  if played.is_over() { @scores.change(it => it.add(played)) }
  if move == :charge { sound.charge(played.wave.holds()) } else { sound.chime(@readings.size) }
}

pub fn next_wave() { @saved.change(it => it.next_wave()) }

pub fn start(season: Season, number: NightNumber) {
  put_back()
  @saved.set(Night(season, number))
}

pub fn pick_up(place: Place) {
  if @tonight.has_charged { return }
  if @tonight.wave.swaps_left() == 0 {
    toasts.show("Both swaps are used. Undo one to try another.", duration: 3s)
    return
  }

  @picked = place
}

pub fn put_back() {
  @picked = none
  @carried_to = none
}

// The first choice picks an ox, and the second swaps it, or puts it back if it's the same one.
pub fn choose(place: Place) {
  match @picked {
    some(first) => play(:swap(Swap { first, second: place }))
    none => pick_up(place)
  }
}

pub fn carry_to(point: Point?) {
  if @picked is not none { @carried_to = point }
}

pub fn drop() {
  if @drop_place is some(place) { choose(place) } else { put_back() }
}
