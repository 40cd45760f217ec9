// The night that's being played, the wave that's being looked back at, and what the views read from
// it.
import router
import storage
import widgets/toasts
import ./geometry { Point }
import ./herd { Place, Swap }
import ./journal { Look, Viewpoint }
import ./link
import ./measure { readings_of, wall_of }
import ./night { Night, NightNumber, Season }
import ./records { Records }
import ./sound
import ./wave { Move }

// This night opens with words that overlap and words that wrap, so it shows a newcomer both.
const first_night = 26

live saved = storage.slot("night", Night(:autumn, first_night), on.outside_change: catch_up())

// A change to the word list can make a saved night unreadable, so the scores are kept apart.
live scores = storage.slot("records", Records {})

pub live is_night_unreadable = @saved.is_unreadable
pub live are_scores_unreadable = @scores.is_unreadable

pub live tonight = @saved.value

// A friend's link stays in the address until the player plays it or returns to their own night.
pub live invitation = link.read(router.fragment())
pub live is_link_unreadable = @invitation is none and not router.fragment().is_empty()
pub live is_card_showing = @invitation is not none and @look is none
pub live is_friends = @invitation?.played is not none

// The night whose journal is read.
pub live journal_night = @invitation?.played else @tonight

// While there's one of these, the page shows it in place of tonight's wave.
pub var look: Look? = none

pub live shown = if @look is some(look) { look.wave() } else { @tonight.wave }
pub live wave_number = @look?.number else @tonight.wave_number()
pub live calves = @look?.calves else @tonight.calves()

pub live has_charged = if @look is some(look) {
  look.practice?.has_charged else false
} else {
  @tonight.has_charged
}

pub live is_dawn = @look is none and @tonight.stage() == :dawn
pub live is_viewing = @look is some(look) and look.practice is none
pub live is_locked = @is_viewing or @has_charged

pub live standing = @shown.herd()
pub live strengths = wall_of(@standing)
pub live readings = readings_of(@standing)
pub live packs = @shown.packs
pub live held = @shown.held()

// The ox that was clicked, and is waiting for a partner to swap with.
pub var picked: Place? = none

// The ox that's being dragged. A click that slips a few pixels starts a drag too.
pub data Carry { from: Place, to: Point }
pub var carried: Carry? = none

pub live drop_place = if @carried is some(carry) { geometry.place_near(carry.to) } else { none }

pub fn letter_at(place: Place) -> Text { @standing.oxen[place].initial() }

pub fn is_marked(place: Place) -> Bool { @is_viewing and @shown.has_moved(place) }

pub fn best_in(season: Season) -> Int? { @scores.value.best_in(season) }

// No move reaches a night that isn't showing.
pub fn play(move: Move) {
  put_back()
  if @look is none and @invitation is none { play_tonight(move) } else { practise(move) }
}

fn practise(move: Move) {
  before = copy @look
  if edit @look is some(look) { look.play(move) }
  if @look != before { sound_for(move) }
}

fn play_tonight(move: Move) {
  forget_link()
  before = copy @tonight
  @saved.change(it => it.play(move))
  played = copy @tonight
  if played == before { return }
  if played.is_over() { @scores.change(it => it.add(played)) }
  sound_for(move)
}

// How often the player has asked for a hint that wasn't needed, since the night last changed.
pub var needless_hints = 0

task forget_needless_hints {
  restart on @tonight

  @needless_hints = 0
}

pub fn ask_for_hint() {
  if @tonight.is_hint_needless() { @needless_hints += 1 } else { play(:hint) }
}

fn sound_for(move: Move) {
  if move == :charge { sound.charge(@shown.holds()) } else { sound.chime(@readings.size) }
}

pub fn next_wave() {
  forget_link()
  @saved.change(it => it.next_wave())
}

pub fn start(season: Season, number: NightNumber) {
  back_to_night()
  @saved.set(Night(season, number))
}

pub fn look_at(number: Int) {
  put_back()
  @look = Look.of(@journal_night, number)
}

pub fn look_from(viewpoint: Viewpoint) {
  put_back()
  if edit @look is some(look) { look.see(viewpoint) }
}

pub fn try_again() {
  if edit @look is some(look) { look.try_again() }
}

pub fn stop_looking() {
  put_back()
  @look = none
}

pub fn back_to_night() {
  stop_looking()
  forget_link()
}

fn forget_link() {
  if router.fragment().is_empty() { return }

  // A path that begins with two slashes is refused, and then only the # is left behind.
  router.replace(Href.on_this_site(router.url.cut('#').0) else "#")
}

// A link that's pasted over this page's address doesn't reload it.
task follow_link {
  restart on @invitation, @is_link_unreadable

  stop_looking()
}

// Another tab has moved. If it began a new night, the wave that's showing has left the journal.
fn catch_up() {
  put_back()
  if @look is some(look) and @journal_night.charged_wave(look.number) != look.played {
    @look = none
  }
}

// Whether an ox can be moved now. If the swaps have run out, this tells the player.
fn ask_to_move() -> Bool {
  if @is_locked { return false }
  if @shown.swaps_left() > 0 { return true }
  toasts.show("Both swaps are used. Undo one to try another.", duration: 3s)
  false
}

pub fn put_back() {
  @picked = none
  @carried = none
}

// The first choice picks an ox, and the second swaps it, or puts it back if it's the same one.
pub fn choose(place: Place) {
  match @picked {
    some(first) => play(:swap(Swap { first, second: place }))
    none => if ask_to_move() { @picked = place }
  }
}

pub fn lift(place: Place) {
  if ask_to_move() {
    @carried = Carry { from: place, to: geometry.place_point(place) }
  }
}

// The picked ox waits until this one leaves its place, since the press may yet be a click.
pub fn carry_to(point: Point) {
  from = @carried?.from else return
  @carried = Carry { from, to: point }
  if @drop_place != from { @picked = none }
}

// An ox that's let go at its own place is left to the click that the browser sends next.
pub fn drop() {
  first = @carried?.from else return
  if @drop_place is some(second) and second != first { play(:swap(Swap { first, second })) }
  @carried = none
}
