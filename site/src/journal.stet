// What the journal says of a night's waves.
import fields
import ./night { Night }
import ./wave { wall_of }

// `best_wall` is none if the wave wasn't recorded.
pub data Entry { number: Int, has_held: Bool, points: Int, wall: Int, best_wall: Int? }
pub Entry is fields.Fields

// One for each wave that has charged, in order.
pub fn entries(night: Night) -> List<Entry> {
  claim result.size == night.wave_number() - Int(not night.has_charged)
  claim every at, entry in result {
    entry.number == at + 1
      and entry.has_held == (night.reports[at].broken == 0)
      and entry.points == 10 * night.reports[at].wolves_turned + night.reports[at].wall
      and entry.wall == night.reports[at].wall
      and entry.best_wall == best_wall_in(night, at + 1)
  }

  List.filled_by(night.reports.size, at => Entry {
    number: at + 1,
    has_held: night.reports[at].broken == 0,
    points: night.reports[at].points(),
    wall: night.reports[at].wall,
    best_wall: best_wall_in(night, at + 1),
  })
}

fn best_wall_in(night: Night, number: Int) -> Int? {
  claim match night.charged_wave(number) {
    some(played) => result == wall_of(played.at_best().herd()).sum()
    none => result is none
  }

  played = try night.charged_wave(number)
  wall_of(played.at_best().herd()).sum()
}
