// The wave that the screen shows, and all that the views read from it.
import ./herd { Place }
import ./measure { readings_of, wall_of }
import ./saving
import ./screen
import ./wave { Wave }

data Facts { wave: Wave, number: Int, calves: Int, has_charged: Bool, is_dawn: Bool = false }

live facts = match screen.current {
  // A card hides the ring, but the sky behind it is still tonight's.
  :night | :card(_) => Facts {
    wave: saving.tonight.wave,
    number: saving.tonight.wave_number(),
    calves: saving.tonight.calves(),
    has_charged: saving.tonight.has_charged,
    is_dawn: saving.tonight.stage() == :dawn,
  }
  :looking(look) => Facts {
    wave: look.wave(),
    number: look.number,
    calves: look.calves,
    has_charged: false,
  }
  :practice(look, practice) => Facts {
    wave: look.wave(),
    number: look.number,
    calves: look.calves,
    has_charged: practice.has_charged,
  }
}

pub live wave = @facts.wave
pub live wave_number = @facts.number
pub live calves = @facts.calves
pub live has_charged = @facts.has_charged
pub live is_dawn = @facts.is_dawn
pub live is_locked = screen.is_looking or @has_charged

pub live standing = @wave.herd()
pub live strengths = wall_of(@standing)
pub live readings = readings_of(@standing)
pub live packs = @wave.packs
pub live held = @wave.held()

pub fn letter_at(place: Place) -> Text { @standing.oxen[place].initial() }

pub fn is_marked(place: Place) -> Bool { screen.is_looking and @wave.has_moved(place) }
