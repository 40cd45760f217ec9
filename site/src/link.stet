// What follows the # in a link to a night. That's its season and number, and then either its swaps
// and a checksum, as in autumn-26-zz-17b5799f, or just an offer, as in autumn-26-play.
import crc
import ./herd { Place, Swap, after_swaps }
import ./memory { Memory }
import ./night { Night, NightNumber, Report, Season }

// `played` is the sender's finished night, if the link has it.
pub data Invitation { season: Season, number: NightNumber, played: Night? }

// Plays a night with these swaps in each wave. Returns none if they break a rule, or don't end just
// where the night does.
fn replay(season: Season, number: NightNumber, rounds: [List<Swap>]) -> Night? {
  claim if result is some(night) {
    night.season == season
      and night.number == number
      and night.is_over()
      and night.reports.size == rounds.size
      and every at, swaps in rounds { night.charged_wave(at + 1)?.swaps == swaps }
  }

  var night = Night(season, number)
  for done, swaps in rounds {
    invariant night.reports.size == done and night.has_charged == (done > 0)
    invariant every at in 0..done { night.charged_wave(at + 1)?.swaps == rounds[at] }

    if night.is_over() { return none }
    night.next_wave()
    for swap in swaps {
      invariant night.reports.size == done and not night.has_charged
      invariant every at in 0..done { night.charged_wave(at + 1)?.swaps == rounds[at] }

      night.play(:swap(swap))
    }

    if night.wave.swaps != swaps { return none }
    night.play(:charge)
  }

  if night.is_over() { night } else { none }
}

// A place is one of the letters a to l, and a z comes between two waves.
fn write_swaps(swaps: [Swap]) -> Text {
  swaps.map(swap => "{Char(u8(swap.first) + 'a')}{Char(u8(swap.second) + 'a')}").join("")
}

fn read_swaps(letters: Str) -> List<Swap>? {
  var swaps = List<Swap>()
  for pair in letters.bytes.chunks(2) {
    [first, second] = pair else return none
    swaps.push(Swap {
      first: try Place.of(Int(first) - 'a'),
      second: try Place.of(Int(second) - 'a'),
    })
  }

  swaps
}

// The checksum covers these. With another word list the same swaps could make another night, which
// mustn't pass for the sender's.
fn facts_of(wave: Memory, report: Report) -> Text {
  oxen = after_swaps(wave.opening, wave.swaps).oxen.map(ox => ox.name).join(" ")
  packs = wave.packs.map(pack => "{pack.wolves} at {pack.join}").join(" ")
  "{oxen} {packs} {write_swaps(wave.swaps)} {report.points()}"
}

// Returns none if a wave wasn't recorded.
fn with_result(played: Night) -> Text? {
  waves = played.memories()
  if waves.size != played.reports.size { return none }
  moves = waves.map(wave => write_swaps(wave.swaps)).join("z")
  facts = List.filled_by(waves.size, at => facts_of(waves[at], played.reports[at]))
  "{played.season.name}-{played.number}-{moves}-{crc.crc32(0, facts.join(" ")).hex(8)}"
}

pub fn read(text: Str) -> Invitation? {
  claim if result is some(it) and it.played is some(played) {
    played.is_over() and played.season == it.season and played.number == it.number
  }

  parts = text.split('-').list()
  [name, digits, moves, ..] = parts else return none
  season = try Season.from_name(name)
  number = try NightNumber.of(try digits.parse_digits(10))
  if parts.size == 3 and moves == "play" { return Invitation { season, number, played: none } }

  var rounds = List<List<Swap>>()
  for letters in moves.split('z') { rounds.push(try read_swaps(letters)) }
  played = try replay(season, number, rounds)
  if with_result(played) != text { return none }
  Invitation { season, number, played }
}

// Whether the nights have the same oxen, wolves, swaps and points in every wave. An older save may
// have another answer for its hints, which doesn't matter here.
fn is_same_journal(a: Night, b: Night) -> Bool {
  (ours, theirs) = (a.memories(), b.memories())
  (a.season, a.number, a.reports, a.score()) == (b.season, b.number, b.reports, b.score())
    and ours.size == theirs.size
    and every at, it in ours {
      (it.opening, it.packs, it.swaps) == (theirs[at].opening, theirs[at].packs, theirs[at].swaps)
    }
}

// The link has the night's result only if a friend who opens it would see just what was played.
pub fn write(night: Night) -> Text {
  claim result == "{night.season.name}-{night.number}-play"
    or (read(result)?.played is some(seen) and is_same_journal(seen, night))

  if with_result(night) is some(text)
      and read(text)?.played is some(seen)
      and is_same_journal(seen, night) {
    return text
  }

  "{night.season.name}-{night.number}-play"
}
