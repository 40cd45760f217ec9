import json
import test_tabs { css, open_tab }
import ./herd { Swap, ring_size }
import ./measure { readings_of, wall_of }
import ./phrases
import ./ranking { at_best }
import ./testing/night_26 { opening_ring, tea_ring }
import ./testing/playing { lose, swap }
import ./testing/reading { drawn_ring, tally }
import ./testing/saves {
  before_journal, charged, first_dawn, open_saved, planning, start_of_21, start_of_26,
}

// The first dawn's last ring spells DAL, which wasn't listed then. This is how it would be saved
// now.
const dawn: Text = first_dawn.replace(`"wall":22}]`, `"wall":24}]`)

fn summary(saved: Str) -> Text {
  night = json.decode<Night>(saved)
  "{night.stage().name}, wave {night.wave_number()}, {night.calves()} calves, {night.score()} points"
}

test "a reload keeps the night, and doesn't give a swap back" with test_tabs {
  tab = open_tab("/")
  swap(tab, 9, 10)
  tab.reload()
  expect drawn_ring(tab) == tea_ring and tab.is_visible("1 swap left")
  tab.click("Undo")
  expect drawn_ring(tab) == opening_ring
}

test "a newcomer's first night opens with words that overlap, and a word that wraps" {
  opening = Night(:autumn, first_night).wave.opening
  expect wall_of(opening).any(strength => strength >= 2)
  expect readings_of(opening).any(it => it.start + it.word.size > ring_size)
}

test "a saved night is refused if it has an ox twice, or wolves at a strong join" {
  text = json.encode(Night(:autumn, first_night))
  expect json.try_decode<Night>(text) == Night(:autumn, first_night)
  expect json.try_decode<Night>(text.replace("hilda", "olaf")) is none
  expect json.try_decode<Night>(text.replace(`"join":7`, `"join":9`)) is none
}

test "nights that were saved by the first version still load, if they fit the list" {
  expect summary(planning) == "planning, wave 4, 3 calves, 136 points"
  expect summary(charged) == "charged, wave 3, 1 calves, 110 points"
  expect summary(dawn) == "dawn, wave 5, 3 calves, 382 points"
}

test "the page goes on from a night that the first version saved" with test_tabs {
  tab = open_saved(charged)
  expect tally(tab) == ["3 of 5", "1", "18", "110"] and drawn_ring(tab) == "HEAPEDITONTM"
  expect tab.count(css(".calf")) == 3 and tab.count(css(".calf.lost")) == 2
  expect tab.is_visible(
    "You scored 0 for wolves and 18 for the wall. 2 calves bolted into the dark."
  )
}

// Whether the save still loads once some of its text has been replaced.
fn loads_with(saved: Str, before: Str, after: Str) -> Bool {
  if not saved.contains(before) { panic("the save doesn't have {before}") }
  json.try_decode<Night>(saved.replace(before, after)) is not none
}

test "a saved night is refused if it has no wolves" {
  packs = `{"join":10,"wolves":1},{"join":11,"wolves":1}`
  expect loads_with(planning, packs, packs)
  expect not loads_with(planning, packs, "")
}

test "a saved night is refused if it has charged, and has no report of that charge" {
  fresh = json.encode(Night(:autumn, 26))
  expect not loads_with(fresh, `"has_charged":false`, `"has_charged":true`)
  expect not loads_with(planning, `"has_charged":false`, `"has_charged":true`)
  expect not loads_with(charged, `"wall":18`, `"wall":19`)
  expect not loads_with(charged, `"broken":2`, `"broken":1`)
  expect not loads_with(dawn, `"wolves_turned":3`, `"wolves_turned":4`)
}

test "a saved night is refused if it goes on past dawn, or past its last calf" {
  expect not loads_with(dawn, `"has_charged":true`, `"has_charged":false`)
  expect not loads_with(
    dawn,
    `"reports":[`,
    `"reports":[{"held":1,"broken":0,"wolves_turned":1,"wall":9},`,
  )

  first = `"held":1,"broken":0,"wolves_turned":1`
  text = each(planning, charged, dawn[..])
  expect loads_with(text, first, `"held":0,"broken":2,"wolves_turned":0`)
  expect not loads_with(text, first, `"held":0,"broken":3,"wolves_turned":0`)
}

test "a saved night is refused if no wave could have left one of its reports" {
  report = each(
    `"held":0,"broken":0,"wolves_turned":0,"wall":30`,
    `"held":4,"broken":0,"wolves_turned":4,"wall":30`,
    `"held":1,"broken":0,"wolves_turned":0,"wall":30`,
    `"held":1,"broken":0,"wolves_turned":5,"wall":30`,
    `"held":1,"broken":0,"wolves_turned":1,"wall":0`,
  )
  expect not loads_with(planning, `"held":1,"broken":0,"wolves_turned":1,"wall":30`, report)
}

test "a saved night is refused if it has more hints than it should" {
  expect not loads_with(planning, `"hints_left":4`, `"hints_left":5`)
  expect not loads_with(charged, `"hints_left":3`, `"hints_left":4`)
  expect not loads_with(charged, `"help":"words"`, `"help":"swaps"`)
}

test "the page starts a new night in place of one that it refuses" with test_tabs {
  tab = open_saved(charged.replace(`"wall":18`, `"wall":19`))
  expect tally(tab) == ["1 of 5", "3", "14", "0"] and drawn_ring(tab) == opening_ring
}

// An answer goes stale like this when words are added to the list after the night was saved.
test "a saved answer that isn't the best doesn't pass for the best" with test_tabs {
  best = `{"first":0,"second":8},{"first":7,"second":10}`
  tab = open_saved(planning.replace(best, `{"first":0,"second":7},{"first":2,"second":10}`))
  tab.click("Hint (4)")
  tab.click("Show me (3)")
  tab.click("Stand firm")
  expect tally(tab)[2] == "2"
  expect tab.texts(css(".lesson"))
    == ["The best safe ring had a wall of 22, and met the wolves with TROT, ROT and ROTA."]
}

test "nor does it pass for the best in the lesson of a wave that broke" {
  best = `{"first":0,"second":8},{"first":7,"second":10}`
  stale = planning.replace(best, `{"first":0,"second":7},{"first":2,"second":10}`)
  wave = json.decode<Night>(stale).wave
  expect wall_of(at_best(wave).herd()).sum() == 22
  expect phrases.lesson(wave) == "TROT, ROT and ROTA would have held."
}

const unreadable = "Your saved night couldn't be read, so this is a new one."

test "the page says so when it can't read the saved night, until the next move" with test_tabs {
  tab = open_saved(charged.replace(`"wall":18`, `"wall":19`))
  expect tab.is_visible(unreadable)
  tab.click("Hint (4)")
  expect not tab.is_visible(unreadable)
}

type Damage = intact | missing | cut_short | emptied | wrong_shape

fn damaged(saved: Str, damage: Damage) -> Text? {
  match damage {
    :intact => "{saved}"
    :missing => none
    :cut_short => "{saved[..saved.size / 2]}"
    :emptied => ""
    :wrong_shape => "[{saved}]"
  }
}

test "whatever was saved is either shown or said to be lost" with test_tabs {
  (to_night, to_scores) = (each(Damage.all), each(Damage.all))
  tab = open_saved(
    damaged(planning, to_night),
    records: damaged(`{"best":{"polar":935}}`, to_scores),
  )
  expect (tally(tab)[3] == "136") == (to_night == :intact)
  expect tab.is_visible(unreadable) == (to_night is not :intact | :missing)
  tab.click("New night")
  expect tab.is_visible("Best 935") == (to_scores == :intact)
  expect tab.is_visible("Your best scores couldn't be read.")
    == (to_scores is not :intact | :missing)
}

test "a night that still fits the list goes on, with its wolf where it was" with test_tabs {
  tab = open_saved(start_of_26)
  expect drawn_ring(tab) == opening_ring and tab.texts(css(".packs b")) == ["T–E"]
  expect tab.count(css(".wolf")) == 1 and not tab.is_visible(unreadable)
}

// In night 21 the wolf is at N–S, which LENS now spans, and nothing spans T–L.
test "a night that no longer fits the list is given up, and the best score is kept" with test_tabs {
  tab = open_saved(each(start_of_21, first_dawn), records: `{"best":{"autumn":380}}`)
  expect tab.is_visible(unreadable)
  expect tally(tab) == ["1 of 5", "3", "14", "0"] and drawn_ring(tab) == opening_ring

  // A lower score in the new night doesn't take its place either.
  lose(tab)
  expect tab.is_visible("42 points") and tab.is_visible("Your best is 380")
  tab.reload()
  tab.click("New night")
  expect tab.texts(css(".seasons .badge")) == ["Best 380"]
}

fn recorded(night: Night) -> List<Int> {
  [0, 1, 2, 3, 4, 5, 6].filter(number => night.charged_wave(number) is not none)
}

test "an older save has no earlier rings, and records each wave that charges from then on" {
  var night = json.decode<Night>(before_journal)
  expect recorded(night).is_empty()
  night.play(:charge)
  third = copy night.wave
  night.next_wave()
  expect recorded(night) == [3] and night.charged_wave(3) == third
  night.play(:charge)
  expect recorded(night) == [3, 4]
  expect recorded(json.decode<Night>(charged)) == [3]
}

// A change to the word list can move a ring's weakest join, or change its wall.
test "an earlier wave that no longer fits is forgotten, and the night goes on" {
  var night = Night(:autumn, 26)
  for wave in 1..=2 {
    if wave == 1 { night.play(:swap(Swap { first: 9, second: 10 })) }
    night.play(:charge)
    night.next_wave()
  }

  text = json.encode(night)
  expect recorded(json.decode<Night>(text)) == [1, 2]
  (before, after) = each(
    (`"join":7,"wolves":1`, `"join":9,"wolves":1`),
    (`"wolves_turned":1,"wall":12`, `"wolves_turned":1,"wall":11`),
  )
  expect recorded(json.decode<Night>(text.replace(before, after))) == [2]
}
