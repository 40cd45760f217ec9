// What the journal says of a night's waves, and how one of them is looked back at or practised.
import fields
import ./fairness { is_best, would_hold }
import ./measure { wall_of }
import ./night { Night }
import ./ranking { at_best, rank }
import ./wave { Move, Wave, is_played, is_same_attack }

// `best_wall` is none if the wave wasn't recorded.
pub data Entry { number: Int, has_held: Bool, points: Int, wall: Int, best_wall: Int? }
pub Entry is fields.Fields

// One for each wave that has charged, in order.
pub fn entries(night: Night) -> List<Entry> {
  claim result.size == night.wave_number() - Int(not night.has_charged)
  claim every at, entry in result {
    entry.number == at + 1
      and entry.has_held == (night.reports[at].broken == 0)
      and entry.points == 10 * night.reports[at].wolves_turned + night.reports[at].wall
      and entry.wall == night.reports[at].wall
      and entry.best_wall == best_wall_in(night, at + 1)
  }

  List.filled_by(night.reports.size, at => Entry {
    number: at + 1,
    has_held: night.reports[at].has_held(),
    points: night.reports[at].points(),
    wall: night.reports[at].wall,
    best_wall: best_wall_in(night, at + 1),
  })
}

fn best_wall_in(night: Night, number: Int) -> Int? {
  claim match night.charged_wave(number) {
    some(played) => result == wall_of(at_best(played).herd()).sum()
    none => result is none
  }

  played = try night.charged_wave(number)
  wall_of(at_best(played).herd()).sum()
}

pub table Viewpoint | title: Str {
  opened            | "As it opened"
  played            | "As played"
  best              | "Best ring"
}

pub data Practice { wave: Wave, has_charged: Bool = false }

// A wave that's been chosen from the journal. It's a copy, so nothing here can reach the night.
pub type Look {
  pub readonly number: Int,
  pub readonly calves: Int,
  pub readonly played: Wave,
  pub readonly viewpoint: Viewpoint = :played,
  pub readonly practice: Practice? = none,
}
  // Practice has the wave's own opening ring and wolves.
  claim if @practice is some(practice) { is_same_attack(practice.wave, @played) }

// Returns none if the wave hasn't charged, or wasn't recorded.
pub fn Look.of(night: Night, number: Int) -> Look? {
  claim result?.played == night.charged_wave(number)
  claim if result is some(look) { look.number == number and look.wave() == look.played }

  played = try night.charged_wave(number)
  Look { number, calves: night.calves_before(number), played }
}

// The wave to draw.
pub fn Look.wave(self) -> Wave {
  claim is_same_attack(result, @played)
  claim if @practice is some(practice) { result == practice.wave }
  claim @practice is not none or match @viewpoint {
    :opened => result.swaps.is_empty()
    :played => result == @played
    :best => would_hold(result.herd(), @played.packs)
      and is_best(@played.opening, @played.packs, result.swaps)
      and (result == @played or rank(@played) != :unbeaten)
  }

  if @practice is some(practice) { return practice.wave }
  match @viewpoint {
    :opened => @played.as_opened()
    :played => @played
    :best => at_best(@played)
  }
}

pub fn Look.see(edit self, viewpoint: Viewpoint) {
  claim @played == old @played and @viewpoint == viewpoint and @practice is none

  @viewpoint = viewpoint
  @practice = none
}

pub fn Look.try_again(edit self) {
  claim @played == old @played and @can_move() and @wave().swaps.is_empty()

  @practice = Practice { wave: @played.as_opened() }
}

pub fn Look.can_move(self) -> Bool { @practice is some(practice) and not practice.has_charged }

pub fn Look.play(edit self, move: Move) {
  claim @played == old @played and @number == old @number

  // Nothing moves in the three views or after the charge, and there are no hints.
  claim if not old @can_move() or move == :hint { self == old self }
  claim @can_move() == (old @can_move() and move != :charge)
  claim if old @can_move() { is_played(old @wave(), @wave(), move) }

  if edit @practice is some(practice) and not practice.has_charged {
    if move == :charge { practice.has_charged = true } else { practice.wave.play(move) }
  }
}
