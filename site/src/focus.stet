// The elements that the keyboard's focus is sent to. Each of them takes its id from here.
import ./herd { Place }

pub type Spot =
  | ox(Place)
  | take_back(at: Int)
  | moves
  | next_wave
  | another_night
  | uncopied
  | try_again
  | banner
  | journal

// Where each wave begins.
pub const top_ox = Spot.ox(0)

pub fn id(spot: Spot) -> HtmlName {
  match spot {
    :ox(place) => "place-{place}"
    :take_back(at) => "take-back-{at}"
    :moves => "moves"
    :next_wave => "next-wave"
    :another_night => "another-night"
    :uncopied => "uncopied"
    :try_again => "try-again"
    :banner => "banner"
    :journal => "journal"
  }
}

pub fn move_to(spot: Spot) { Window.focus(id(spot)) }
