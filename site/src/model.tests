// Plays the same moves in the game and in a plain version of it, which is written from the rules in
// the README. The plain one shares the word list, and is told where the wolves are and which
// swaps are best.
import json
import test_tabs { BrowserTab, css, open_tab }
import ./fairness { Pack }
import ./herd { Swap }
import ./link
import ./memory { Memory }
import ./night { Night, Season }
import ./wave { Move }
import ./words
import ./testing/letters { spell }
import ./testing/playing { look_at, read_journal, swap }
import ./testing/reading { drawn_joins, drawn_ring, tally }
import ./testing/saves { save_behind }

// The listed words across each join, found by searching the ring written out twice.
fn words_by_join(ring: [u8]) -> List<List<Text>> {
  twice = concat([ring, ring])
  var across = List.filled(12, List<Text>())
  for word in words.listed.filter(word => twice.contains(word)) {
    for start in 0..12 {
      if not twice[start..].starts_with(word) { continue }
      for join in start..start + word.size - 1 { across[join % 12].push(word) }
    }
  }

  across
}

// `herd` is the ring's twelve letters and then the six inside, as this wave found them.
type Plain {
  herd: List<u8>,
  swaps: List<Swap> = [],
  calves: Int,
  score: Int = 0,
  hints: Int,
  hints_in_wave: Int = 0,
}

fn Plain.new(night: Night) -> Plain {
  herd = night.wave.opening.oxen.map(ox => ox.letter)
  Plain { herd, calves: night.calves(), score: night.score(), hints: night.hints_left }
}

fn Plain.standing(self) -> List<u8> {
  var letters = copy @herd
  for it in @swaps { letters.swap(it.first, it.second) }
  letters
}

fn Plain.ring(self) -> Text { @standing()[..12].utf8_lossy() }

fn Plain.swap(edit self, it: Swap) {
  if @swaps.size < 2 and it.first != it.second { @swaps.push(it) }
}

// The swap's two oxen go back to the places that they had just before it, and the rest stay. That's
// refused if it would lose an ox, or if the other swap wouldn't then give the ring that stands.
fn Plain.take_back(edit self, at: Int) {
  it = @swaps.get(at) else return

  // Some letters are worn twice, so here each ox has a number.
  numbered = Plain { ..self, herd: List.filled_by(18, ox => u8(ox)) }
  before = Plain { ..numbered, swaps: @swaps[..at] }.standing()
  var oxen = numbered.standing(), others = copy @swaps
  for place in [it.first, it.second] { oxen[place] = before[place] }
  others.remove(at)
  if oxen.sorted() != numbered.herd { return }
  if oxen == (Plain { ..numbered, swaps: others }).standing() { @swaps = others }
}

fn Plain.play(edit self, move: Move) {
  match move {
    :swap(it) => @swap(it)
    :undo => _ = @swaps.pop()
    :take_back(at) => @take_back(at)
    :hint | :charge => panic("the plain version has to be told more")
  }
}

fn Plain.hint(edit self, packs: [Pack], best: [Swap]) {
  if @hints_in_wave < 2 {
    across = words_by_join(@ring())
    best_wall = words_by_join(Plain { ..self, swaps: best }.ring()).sum(it => it.size)
    holds = packs.all(pack => across[pack.join].size >= pack.wolves)
    if @hints == 0 or (holds and across.sum(it => it.size) >= best_wall) { return }
    @hints -= 1
    @hints_in_wave += 1
  }

  if @hints_in_wave == 2 { @swaps = best }
}

fn Plain.charge(edit self, packs: [Pack]) {
  strengths = words_by_join(@ring()).map(across => across.size)
  @score += strengths.sum()
  var tired = List<Int>()
  for pack in packs {
    if strengths[pack.join] < pack.wolves {
      @calves = max(0, @calves - 1)
      continue
    }

    @score += 10 * pack.wolves
    for place in [pack.join, (pack.join + 1) % 12] {
      if not tired.has(place) { tired.push(place) }
    }
  }

  @herd = @standing()
  @swaps = []
  @hints_in_wave = 0
  for place in tired {
    @herd.push(@herd[place])
    @herd[place] = @herd.remove(12)
  }
}

// Random swaps seldom hold, so a player may also make the first swap of the answer, or all of it.
type Step = swap(Swap) | undo | take_back_first | take_back_second | half_answer | answer | hint
type Turn = List<Step> where it.size <= 3

fn moves_for(step: Step, answer: [Swap]) -> List<Move> {
  afresh: List<Move> = [:undo, :undo]
  match step {
    :swap(it) => [:swap(it)]
    :undo => [:undo]
    :take_back_first => [:take_back(0)]
    :take_back_second => [:take_back(1)]
    :hint => [:hint]
    :half_answer => afresh + answer[..min(1, answer.size)].map(it => Move.swap(it))
    :answer => afresh + answer.map(it => Move.swap(it))
  }
}

test "a night agrees with the plain version, and can be saved after every move" (
  season: Season,
  number: night.NightNumber,
  turns: List<Turn>,
) {
  set_time_limit(2m)
  var played = Night(season, number)
  var plain = Plain { ..Plain(played), calves: season.calves, score: 0 }
  var charged = List<wave.Wave>()
  for wave_number in 1..=season.waves {
    steps: List<Step> = turns.get(wave_number - 1) else [:answer]
    for move in steps.flat_map(step => moves_for(step, played.wave.answer)) {
      played.play(move)
      if move == :hint {
        plain.hint(played.wave.packs, played.wave.answer)
      } else {
        plain.play(move)
      }

      expect played.wave.swaps == plain.swaps and played.hints_left == plain.hints
      expect spell(played.wave.herd()).replace(" ", "").bytes == plain.standing()
    }

    expect json.try_decode<Night>(json.encode(played)) == played
    expect played.charged_wave(wave_number) is none
    charged.push(played.wave)
    plain.charge(played.wave.packs)
    played.play(:charge)
    is_dawn = wave_number == season.waves and plain.calves > 0
    expect played.calves() == plain.calves
    expect played.score() == plain.score + if is_dawn { 50 * plain.calves } else { 0 }
    expect played.is_over() == (is_dawn or plain.calves == 0)
    expect json.try_decode<Night>(json.encode(played)) == played
    if played.is_over() { break }
    played.next_wave()
    expect spell(played.wave.herd()).replace(" ", "").bytes == plain.standing()
  }

  for at, it in charged { expect played.charged_wave(at + 1) == it }
  expect played.memories() == charged.map(Memory.of)
}

test "Take back agrees with the plain version, whatever follows the first swap" {
  // The second of these trades two oxen that both wear E.
  earlier = each(Swap { first: 7, second: 3 }, Swap { first: 1, second: 4 })
  var opened = Night(:autumn, 26)
  opened.play(:swap(earlier))
  for pair in 0..144 {
    later = Swap { first: pair / 12, second: pair % 12 }
    for at in 0..2 {
      var played = copy opened, plain = Plain { ..Plain(opened), swaps: [earlier] }
      for move in [Move.swap(later), Move.take_back(at)] {
        played.play(move)
        plain.play(move)
      }

      expect played.wave.swaps == plain.swaps
    }
  }
}

// Shows this night on the page, and compares all that's drawn of its wave with a plain count.
fn read_back(tab: BrowserTab, played: Night, plain: Plain) {
  save_behind(tab, played)
  (ring, packs) = (plain.ring(), played.wave.packs)
  across = words_by_join(ring)
  expect drawn_ring(tab) == ring
  expect tally(tab)[1..] == ["{plain.calves}", "{across.sum(it => it.size)}", "{plain.score}"]

  var badges = across.map(it => "{it.size}"), rows = List<Text>()
  for pack in packs {
    (join, count) = (pack.join, across[pack.join].size)
    holds = count >= pack.wolves
    badges[join] = "{count}/{pack.wolves}"
    rows.push("{Char(ring[join])}–{Char(ring[(join + 1) % 12])}")
    rows.push(
      "{pack.wolves.with_noun("wolf", "wolves")} against {count.with_noun("word", "words")}"
    )
    rows.push(if holds { "Will hold" } else { "Will break" })
    expect tab.count(css(".wolf[data-join='{join}']")) == pack.wolves
    expect tab.count(css(".wolf.held[data-join='{join}']")) == if holds { pack.wolves } else { 0 }
  }

  expect drawn_joins(tab) == badges.join(" ")
  expect tab.texts(css(".packs :is(b, span, em)")) == rows
  for at, listed in tab.texts(css(".packs small")) {
    named = if listed == "Nothing spans this join" {
      List<Text>()
    } else {
      listed.split_text(", ").map(it => "{it}")
    }

    expect named.sorted() == across[packs[at].join].sorted()
  }

  expect tab.texts(css(".threat")).sorted() == packs.map(pack => "{pack.wolves}").sorted()
  holding = packs.count(pack => across[pack.join].size >= pack.wolves)
  for part in [".trail", ".attacked", ".threat", ".packs li"] {
    expect tab.count(css(part)) == packs.size and tab.count(css("{part}.held")) == holding
  }

  // A word of n letters is across n - 1 joins.
  for part in [".ribbon", ".strip + ul li"] {
    drawn = tab.texts(css(part)).flat_map(word => List.filled(word.size - 1, word))
    expect drawn.sorted() == across.flat_map(it => it).sorted()
  }
}

test "the page agrees with the plain version at every swap of a long night" with test_tabs {
  set_time_limit(2m)
  tab = open_tab("/")
  var played = Night(:polar, 3)
  var plain = Plain(played)
  while not played.is_over() {
    read_back(tab, played, plain)
    for it in copy played.wave.answer {
      played.play(:swap(it))
      plain.swap(it)
      read_back(tab, played, plain)
    }

    plain.charge(played.wave.packs)
    played.play(:charge)
    played.next_wave()
  }
}

test "a long night's journal agrees with the plain version, here and through its link"
    with test_tabs {
  set_time_limit(2m)
  var played = Night(:polar, 3)
  var plain = Plain(played), rows = List<Text>(), charged = List<(Text, List<Pack>)>()
  while not played.is_over() {
    played.next_wave()
    (number, before) = (played.wave_number(), copy plain)
    best = Plain { ..plain, swaps: played.wave.answer }

    // Two waves get only half of their answer.
    for it in copy played.wave.answer[..if number is 4 | 8 { 1 } else { 2 }] {
      played.play(:swap(it))
      plain.swap(it)
    }

    walls = [plain.ring(), best.ring()].map(ring => words_by_join(ring).sum(it => it.size))
    charged.push((plain.ring(), played.wave.packs))
    plain.charge(played.wave.packs)
    played.play(:charge)
    outcome = if plain.calves < before.calves { "broke" } else { "held" }
    rows.push(
      "Wave {number} / {outcome} / {plain.score - before.score} / {walls[0]}, best {walls[1]}"
    )
  }

  expect rows.size == 12 and rows.any(row => row.contains("broke"))
  tab = open_tab("/")
  if each(true, false) {
    save_behind(tab, played)
  } else {
    tab.visit("/#{link.write(played)}")
    tab.click("See how it went")
    tab.click("Wave 1")
  }

  expect read_journal(tab) == rows
  for at, (ring, packs) in charged {
    look_at(tab, at + 1)
    expect drawn_ring(tab) == ring and tab.count(css(".wolf")) == packs.sum(pack => pack.wolves)
    for pack in packs {
      expect tab.count(css(".wolf[data-join='{pack.join}']")) == pack.wolves
    }
  }
}
