// A whole game: one wave after another, until dawn comes or no calf is left.
import json { Json }
import random
import ./fairness { Pack, is_best, max_pack_size, max_packs, would_hold }
import ./herd { Herd }
import ./measure { strength, wall_of }
import ./memory { Memory }
import ./ranking { rank }
import ./resting { rested }
import ./wave { Move, Wave, is_played, is_same_attack }
import ./wolves

pub const points_per_wolf = 10
pub const points_per_calf = 50

pub table Season | title: Str    | waves: Int | calves: Int | hints: Int {
  autumn         | "First Frost" | 5          | 3           | 4
  winter         | "Deep Winter" | 8          | 4           | 4
  polar          | "Polar Night" | 12         | 5           | 3
}

pub Season is Json

// The number decides all of a night's luck, so two people can play the same one.
pub const last_number = 99_999
pub type NightNumber = Int where 1 <= it <= last_number, "Choose a night from 1 to 99999."

pub type Stage = planning | charged | dawn | scattered

// How much of this wave's answer the player has been told.
pub type Help = nothing | words | swaps
pub Help is Json

table hints_spent_on(help: Help) -> Int {
  :nothing => 0
  :words   => 1
  :swaps   => 2
}

// What came of one charge. `held` and `broken` count joins, and `wall` is the strength of them all.
pub data Report { held: u8, broken: u8, wolves_turned: u8, wall: u32 }
pub Report is Json

pub fn Report.has_held(self) -> Bool { @broken == 0 }

pub fn Report.points(self) -> Int { Int(@wolves_turned) * points_per_wolf + @wall }

// The ring of an earlier wave is gone, so this is all that can be asked of its report.
fn Report.is_possible(self) -> Bool {
  1 <= Int(@held) + @broken <= max_packs
    and @held <= @wolves_turned <= Int(@held) * max_pack_size
    and @wolves_turned <= @wall
}

// The joins that have fewer words than wolves, as the ring stands.
pub spec fn joins_broken(wave: Wave) -> Int {
  wave.packs.count(pack => strength(wave.herd(), pack.join) < pack.wolves)
}

pub spec fn wolves_turned(wave: Wave) -> Int {
  wave.packs.filter(pack => strength(wave.herd(), pack.join) >= pack.wolves).sum(it => it.wolves)
}

// Each wolf that's turned back met a word of its own, since no two packs share a join.
proof fn wall_outnumbers(held: [Pack], strengths: [Int]) {
  require every it in strengths { it >= 0 }
  require every pack in held {
    pack.join < strengths.size and pack.wolves <= strengths[pack.join]
  }

  require every later in 0..held.size {
    every at in 0..later { held[at].join < held[later].join }
  }

  claim held.sum(pack => pack.wolves) <= strengths.sum()

  if held.last() is some(last) {
    wall_outnumbers(held[..held.size - 1], strengths[..last.join])
  }
}

pub fn report_on(wave: Wave) -> Report {
  claim result.broken == joins_broken(wave) and result.held + result.broken == wave.packs.size
  claim result.wolves_turned == wolves_turned(wave) and result.wall == wall_of(wave.herd()).sum()
  claim result.is_possible()
  claim never panics

  held = wave.held()
  prove held.size == wave.packs.count(pack => strength(wave.herd(), pack.join) >= pack.wolves)
  prove identical(held, wave.packs.filter(pack => strength(wave.herd(), pack.join) >= pack.wolves))
  prove every pack in held { 1 <= pack.wolves <= max_pack_size }
  prove held.size <= held.sum(pack => pack.wolves) <= held.size * max_pack_size
  proof wall_outnumbers(held, wall_of(wave.herd()))
  Report {
    held: u8(held.size),
    broken: u8(wave.packs.size - held.size),
    wolves_turned: u8(held.sum(pack => pack.wolves)),
    wall: u32(wall_of(wave.herd()).sum()),
  }
}

fn calves_lost(reports: [Report]) -> Int { reports.sum(report => Int(report.broken)) }

pub type Night {
  pub readonly season: Season,
  pub readonly number: NightNumber,
  pub readonly wave: Wave,
  pub readonly reports: List<Report> = [],
  pub readonly has_charged: Bool = false,
  pub readonly help: Help = :nothing,
  pub readonly hints_left: Size,
  // The waves that came just before this one, in order. An older save lacks the first of them.
  earlier: List<Memory> = [],
}
  // A saved night is refused unless its parts agree in these ways.
  claim if @has_charged {
    1 <= @reports.size <= @season.waves
  } else {
    @reports.size < @season.waves
  }
  claim @reports.all(report => report.is_possible())
  claim if @has_charged { @reports.last() == report_on(@wave) }
  // No wave begins once the last calf has gone.
  claim calves_lost(@reports[..@reports.size - Int(@has_charged)]) < @season.calves
  claim @hints_left + hints_spent_on(@help) <= @season.hints

pub Night is Json

// Most shuffles spell nothing, so the night opens with the best of several.
fn opening_herd(edit rng: random.Rng) -> Herd {
  shuffles = List.filled_by(8, _ => Herd.shuffled(edit rng))
  shuffles.max_by(it => wall_of(it).sum()) else panic("there are no shuffles")
}

pub fn Night.new(season: Season, number: NightNumber) -> Night {
  claim result.season == season and result.number == number
  claim result.stage() == :planning and result.wave_number() == 1 and result.wave.swaps.is_empty()
  claim result.calves() == season.calves and result.score() == 0
  claim result.hints_left == season.hints and result.help == :nothing
  claim result.wave.has_best_answer() and result.reports.is_empty()

  var rng = random.new(number)
  wave = wolves.gather(opening_herd(edit rng), wolves.threat_of(1), edit rng)
  Night { season, number, wave, hints_left: season.hints }
}

pub fn Night.calves(self) -> Int {
  claim 0 <= result <= @season.calves
  claim @has_charged or result > 0

  max(0, @season.calves - calves_lost(@reports))
}

// The calves that were safe as the wave with this number began.
pub fn Night.calves_before(self, number: Int) -> Int {
  require 1 <= number <= @wave_number()

  @season.calves - calves_lost(@reports[..number - 1])
}

pub fn Night.wave_number(self) -> Int {
  claim 1 <= result <= @season.waves

  if @has_charged { @reports.size } else { @reports.size + 1 }
}

pub fn Night.stage(self) -> Stage {
  claim (result == :planning) == not @has_charged
  claim (result == :scattered) == (@calves() == 0)
  claim (result == :dawn) == (@has_charged and @calves() > 0 and @wave_number() == @season.waves)

  if not @has_charged { return :planning }
  if @calves() == 0 { return :scattered }
  if @reports.size >= @season.waves { :dawn } else { :charged }
}

pub fn Night.is_over(self) -> Bool {
  claim result == (@calves() == 0 or (@has_charged and @wave_number() == @season.waves))

  @stage() is :dawn | :scattered
}

// Whether starting another night would give up something that the player has done in this one.
pub fn Night.is_under_way(self) -> Bool {
  claim result
    == (not @is_over()
      and (@has_charged
        or @wave_number() > 1
        or @wave.swaps_left() < 2
        or @hints_left < @season.hints))

  // An unfinished night that's given up without a word had nothing to lose.
  claim if not result and not @is_over() {
    @score() == 0
      and @calves() == @season.calves
      and @help == :nothing
      and @wave.herd().oxen == @wave.opening.oxen
  }

  if @is_over() { return false }
  not @reports.is_empty() or not @wave.swaps.is_empty() or @hints_left < @season.hints
}

pub fn Night.score(self) -> Int {
  claim never panics

  bonus = if @stage() == :dawn { @calves() * points_per_calf } else { 0 }
  @reports.sum(report => report.points()) + bonus
}

// The wave with this number, as it stood when the wolves charged. Returns none if it hasn't
// charged, or if it wasn't recorded.
pub fn Night.charged_wave(self, number: Int) -> Wave? {
  // A ring is never shown beside points that it didn't score.
  claim if result is some(wave) {
    1 <= number <= @reports.size and report_on(wave) == @reports[number - 1]
  }

  claim if number == @wave_number() {
    if @has_charged { result == @wave } else { result is none }
  }

  if number < 1 or number > @reports.size { return none }
  waves_ago = @wave_number() - number
  if waves_ago == 0 { return @wave }
  if waves_ago > @earlier.size { return none }
  wave = try @earlier[@earlier.size - waves_ago].wave()
  if report_on(wave) == @reports[number - 1] { wave } else { none }
}

// All that's remembered of the waves that have charged, in order. This measures no walls, so it's
// far quicker than asking for each wave.
pub fn Night.memories(self) -> List<Memory> {
  claim every number in 1..=@reports.size {
    if @charged_wave(number) is some(wave) {
      result.get(result.size - 1 - (@reports.size - number)) == Memory.of(wave)
    }
  }

  if @has_charged { @earlier + [Memory.of(@wave)] } else { @earlier }
}

pub fn Night.play(edit self, move: Move) {
  // The wolves never switch, whatever the player does.
  claim is_same_attack(@wave, old @wave)
  claim @season == old @season and @number == old @number and @wave_number() == old @wave_number()
  claim if old @has_charged { identical(self, old self) }

  // No move rewrites an earlier wave.
  claim every number in 1..@wave_number() { @charged_wave(number) == old @charged_wave(number) }

  // Until the charge, the ring changes as any wave's does. Only a hint is the night's own.
  claim if not old @has_charged and move != :hint { is_played(old @wave, @wave, move) }

  // No calf is lost unless a charge breaks a join.
  claim if move != :charge or @wave.holds() { @calves() == old @calves() }

  // In a charge, each join that breaks costs one calf. It scores 10 for each wolf turned back, plus
  // the wall, and 50 for each calf if it brings dawn. Nothing else changes the score.
  claim if not old @has_charged and move == :charge {
    @has_charged
      and @calves() == max(0, old @calves() - joins_broken(@wave))
      and @score()
        == old @score()
          + 10 * wolves_turned(@wave)
          + wall_of(@wave.herd()).sum()
          + (if @stage() == :dawn { 50 * @calves() } else { 0 })
  } else {
    @has_charged == old @has_charged and @reports == old @reports and @score() == old @score()
  }

  // No move spends a hint or gives one back, apart from a hint that's paid for, which costs one.
  spec is_asking = move == :hint and not old @has_charged
  spec is_paid_for = is_asking and old @would_pay_for_hint()
  claim @hints_left == old @hints_left - Int(is_paid_for)

  // A wave's first hint moves nothing, and its second leaves a ring that holds, as does showing
  // that again. Any other hint changes nothing.
  claim if is_paid_for and old @help == :nothing {
    @help == :words and @wave == old @wave
  } else if is_paid_for or (is_asking and old @help == :swaps) {
    @help == :swaps and @wave.holds()
  } else {
    @help == old @help and (move != :hint or @wave == old @wave)
  }

  if @has_charged { return }
  match move {
    :hint => @take_hint()
    :charge => {
      @reports.push(report_on(@wave))
      @has_charged = true
    }
    else => @wave.play(move)
  }
}

// A wave has two hints to sell, and neither while the ring holds and no safe ring is stronger.
spec fn Night.would_pay_for_hint(self) -> Bool {
  @help != :swaps
    and @hints_left > 0
    and not (would_hold(@wave.herd(), @wave.packs)
      and is_best(@wave.opening, @wave.packs, @wave.swaps))
}

// Swaps that were paid for once can be shown again for nothing.
pub fn Night.can_hint(self) -> Bool { @hints_left > 0 or @help == :swaps }

// Whether a hint that would have to be paid for has nothing better to offer than the player's ring.
pub fn Night.is_hint_needless(self) -> Bool {
  claim result
    == (@help != :swaps
      and would_hold(@wave.herd(), @wave.packs)
      and is_best(@wave.opening, @wave.packs, @wave.swaps))

  @help != :swaps and rank(@wave) == :unbeaten
}

// A wave's first hint names the words to make, and its second makes them.
fn Night.take_hint(edit self) {
  proved require not @has_charged

  if not @can_hint() or @is_hint_needless() { return }
  if @help != :swaps { @hints_left -= 1 }
  @help = if @help == :nothing { :words } else { :swaps }
  if @help == :swaps { @wave.play_answer() }
}

pub fn Night.next_wave(edit self) {
  claim if old @stage() != :charged { identical(self, old self) }
  claim if old @stage() == :charged {
    identical(@wave.opening, rested(old @wave))
      and @wave.swaps.is_empty()
      and @wave.has_best_answer()
  }

  claim if old @stage() == :charged {
    @stage() == :planning and @wave_number() == old @wave_number() + 1 and @help == :nothing
  }

  claim @season == old @season and @number == old @number and @reports == old @reports
  claim @calves() == old @calves() and @score() == old @score() and @hints_left == old @hints_left

  // Every wave that has charged is remembered just as it was.
  claim every number in 1..=@reports.size { @charged_wave(number) == old @charged_wave(number) }

  if @stage() != :charged { return }
  @earlier.push(Memory.of(@wave))
  coming = @reports.size + 1
  var rng = random.stream(@number, coming)
  @wave = wolves.gather(rested(@wave), wolves.threat_of(coming), edit rng)
  @has_charged = false
  @help = :nothing
}
