// What's on show: a link's card, the night, a view of a wave that has charged, or practice on one.
import ./address
import ./hand
import ./journal { Look, Practice, Viewpoint }
import ./link { Invitation }
import ./saving
import ./wave { Move }

pub type Screen = card(Invitation) | night | looking(Look) | practice(Look, Practice)

// The wave that's been chosen from a journal, if any has.
var look: Look? = none

// A chosen wave covers a link's card, and a card covers the night. The player's own night may be
// the one in the link, so its ring would give the link's away.
pub live current: Screen = if @look is some(look) {
  if look.practice is some(practice) { :practice(look, practice) } else { :looking(look) }
} else if address.invitation is some(invitation) {
  :card(invitation)
} else {
  :night
}

pub live is_card = @current is :card(_)
pub live is_looking = @current is :looking(_)

// While a link has a friend's night, that's the one whose journal is read.
pub live is_friends = address.invitation?.played is not none
pub live journal_night = address.invitation?.played else saving.tonight

pub fn look_at(number: Int) {
  hand.put_back()
  @look = Look.of(@journal_night, number)
}

pub fn look_from(viewpoint: Viewpoint) {
  hand.put_back()
  if edit @look is some(look) { look.see(viewpoint) }
}

pub fn start_practice() {
  if edit @look is some(look) { look.try_again() }
}

// Returns whether the move changed anything.
pub fn practise(move: Move) -> Bool {
  before = copy @look
  if edit @look is some(look) { look.play(move) }
  @look != before
}

pub fn stop_looking() {
  hand.put_back()
  @look = none
}

pub fn back_to_night() {
  stop_looking()
  address.forget_link()
}

// A link that's pasted over this page's address doesn't reload it.
task follow_link {
  restart on address.invitation, address.is_link_unreadable

  stop_looking()
}

// If another tab begins a new night, the wave that's showing has left the journal.
task follow_night {
  restart on saving.tonight

  if @look is some(look) and @journal_night.charged_wave(look.number) != look.played {
    @look = none
  }
}
