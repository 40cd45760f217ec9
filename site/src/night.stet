// A whole game: one wave after another, until dawn comes or no calf is left.
import json { Json }
import random
import ./herd { Herd, Swap }
import ./wave { Wave, wall_of }
import ./wolves

pub const points_per_wolf = 10
pub const points_per_calf = 50

pub table Season | title: Str    | waves: Int | calves: Int | hints: Int {
  autumn         | "First Frost" | 5          | 3           | 4
  winter         | "Deep Winter" | 8          | 4           | 4
  polar          | "Polar Night" | 12         | 5           | 3
}

pub Season is Json

// The number decides all of a night's luck, so two people can play the same one.
pub const last_number = 99_999
pub type NightNumber = Int where 1 <= it <= last_number, "Choose a night from 1 to 99999."

pub type Stage = planning | charged | dawn | scattered

// How much of this wave's answer the player has been told.
pub type Help = nothing | words | swaps
pub Help is Json

// What came of one charge. `held` and `broken` count joins, and `wall` is the strength of them all.
pub data Report { held: u8, broken: u8, wolves_turned: u8, wall: u16 }
pub Report is Json

pub fn Report.points(self) -> Int { Int(@wolves_turned) * points_per_wolf + @wall }

fn report_on(wave: Wave) -> Report {
  held = wave.held()
  Report {
    held: u8(held.size),
    broken: u8(wave.packs.size - held.size),
    wolves_turned: u8(held.sum(pack => pack.wolves)),
    wall: u16(wall_of(wave.herd()).sum()),
  }
}

pub type Night {
  pub readonly season: Season,
  pub readonly number: NightNumber,
  pub readonly wave: Wave,
  pub readonly reports: List<Report> = [],
  pub readonly has_charged: Bool = false,
  pub readonly help: Help = :nothing,
  pub readonly hints_left: Size,
}

pub Night is Json

// Most shuffles spell nothing, so the night opens with the best of several.
fn opening_herd(edit rng: random.Rng) -> Herd {
  shuffles = List.filled_by(8, _ => Herd.shuffled(edit rng))
  shuffles.max_by(it => wall_of(it).sum()) else panic("there are no shuffles")
}

pub fn Night.new(season: Season, number: NightNumber) -> Night {
  var rng = random.new(number)
  wave = wolves.gather(opening_herd(edit rng), wolves.threat_of(1), edit rng)
  Night { season, number, wave, hints_left: season.hints }
}

pub fn Night.calves(self) -> Int { max(0, @season.calves - @reports.sum(it => Int(it.broken))) }

pub fn Night.wave_number(self) -> Int {
  if @has_charged { @reports.size } else { @reports.size + 1 }
}

pub fn Night.stage(self) -> Stage {
  if not @has_charged { return :planning }
  if @calves() == 0 { return :scattered }
  if @reports.size >= @season.waves { :dawn } else { :charged }
}

pub fn Night.is_over(self) -> Bool { @stage() is :dawn | :scattered }

pub fn Night.score(self) -> Int {
  bonus = if @stage() == :dawn { @calves() * points_per_calf } else { 0 }
  @reports.sum(report => report.points()) + bonus
}

// Everything that the player can do to a wave.
pub type Move = swap(Swap) | undo | hint | charge

pub fn Night.play(edit self, move: Move) {
  // The wolves never switch, whatever the player does.
  claim identical(@wave.packs, old @wave.packs) and identical(@wave.opening, old @wave.opening)
  claim if old @has_charged { identical(self, old self) }

  // No calf is lost unless a charge breaks a join.
  claim if move != :charge or @wave.holds() { @calves() == old @calves() }

  if @has_charged { return }
  match move {
    :swap(swap) => @wave.swap(swap)
    :undo => @wave.undo()
    :hint => @take_hint()
    :charge => {
      @reports.push(report_on(@wave))
      @has_charged = true
    }
  }
}

// Swaps that were paid for once can be shown again for nothing.
pub fn Night.can_hint(self) -> Bool { @hints_left > 0 or @help == :swaps }

// A wave's first hint names the words to make, and its second makes them.
fn Night.take_hint(edit self) {
  if not @can_hint() { return }
  if @help != :swaps { @hints_left -= 1 }
  @help = if @help == :nothing { :words } else { :swaps }
  if @help == :swaps { @wave.play_answer() }
}

pub fn Night.next_wave(edit self) {
  claim if old @stage() != :charged { identical(self, old self) }
  claim if old @stage() == :charged {
    identical(@wave.opening, old @wave.rested()) and @wave.swaps.is_empty()
  }

  if @stage() != :charged { return }
  coming = @reports.size + 1
  var rng = random.stream(@number, coming)
  @wave = wolves.gather(@wave.rested(), wolves.threat_of(coming), edit rng)
  @has_charged = false
  @help = :nothing
}
