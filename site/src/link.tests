import json
import random
import ./testing/night_26 { lost_link, lost_night, won_link, won_night }
import ./testing/nights { play_on }
import ./testing/saves

test "a link has the swaps of each wave, from which its score is worked out" {
  expect write(won_night()) == won_link
  expect write(lost_night()) == lost_link
  expect read(won_link)?.played?.score() == 377 and read(lost_link)?.played?.score() == 42
  expect read("polar-99999-play") == Invitation { season: :polar, number: 99_999, played: none }
}

test "the longest link is short, and gives back the whole night" {
  night = play_on(Night(:polar, 99_999))
  expect write(night).size <= 82 and read(write(night))?.played == night
}

test "a night of good and bad swaps comes back from its link just as it was" {
  var rng = random.new(each(0..6))
  var night = Night(each(Season.all), 1 + rng.below(99_999))
  while not night.is_over() {
    night.next_wave()
    for answer in copy night.wave.answer {
      slip = Swap { first: rng.below(12), second: rng.below(12) }
      night.play(:swap(if rng.below(4) == 0 { slip } else { answer }))
    }

    night.play(:charge)
  }

  expect read(write(night))?.played == night
}

test "hints leave no trace in a link" {
  var night = Night(:autumn, 26)
  night.play(:hint)
  night.play(:hint)
  expect write(play_on(night)) == won_link
}

test "a link that's cut short anywhere can't be read" {
  set_time_limit(2m)
  text = each(won_link, lost_link, "autumn-26-play")
  for size in 0..text.size { expect read(text[..size]) is none }
}

test "a link with any one character changed can't be read" {
  set_time_limit(2m)
  for at in 0..lost_link.size {
    for other in ["a", "z", "1", "-", "é", "ab"] {
      text = "{lost_link[..at]}{other}{lost_link[at + 1..]}"
      expect text == lost_link or read(text) is none
    }
  }
}

expect read(each("autumn-0-play", "autumn-100000-play", "autumn--play", "spring-26-play")) is none
expect read(each("autumn-26-play-", "autumn-+26-play", "autumn-99999999999999999999-play")) is none

test "no text makes the reader panic" (text: Text) { expect read("autumn-26-{text}-0") is none }

test "a night that stops with calves left can't be read, though its checksum is right" {
  unfinished = play_on(Night(:autumn, 26), waves: 2)
  text = with_result(unfinished) else panic("a wave is missing")
  expect read(text) is none and write(unfinished) == "autumn-26-play"
}

fn can_replay(rounds: [Str]) -> Bool {
  swaps = rounds.map(letters => read_swaps(letters) else panic("those aren't swaps"))
  replay(:autumn, 26, swaps) is not none
}

test "swaps can't be replayed if they break a rule, or go on after the night has ended" {
  expect can_replay(["", "", ""]) and can_replay(["abab", "", "ab"])
  expect not can_replay(["ababab", "", ""]) and not can_replay(["", "", "aa"])
  expect not can_replay([]) and not can_replay(["", ""]) and not can_replay(["", "", "", ""])
  expect read_swaps("am") is none and read_swaps("abc") is none
}

test "an older save's link has a result only if its number gives the same night" {
  expect write(play_on(json.decode<Night>(saves.start_of_26))) == won_link
  expect write(play_on(json.decode<Night>(saves.before_journal))) == "autumn-26-play"

  // A saved answer that isn't today's is no bar, since the journal searches for the best ring.
  stale = saves.start_of_26.replace(
    `{"first":3,"second":7},{"first":8,"second":10}`,
    `{"first":9,"second":10}`,
  )
  expect write(play_on(json.decode<Night>(stale), idle: [1, 2, 3])) == lost_link

  // Every wave of these is recorded, but the first has another wolf or ring than its number deals.
  moved_wolf = saves.start_of_26.replace(`"join":7`, `"join":1`)
  expect write(play_on(json.decode<Night>(moved_wolf), idle: [1, 2, 3])) == "autumn-26-play"
  renumbered = saves.start_of_26.replace(`"number":26`, `"number":27`)
  expect write(play_on(json.decode<Night>(renumbered))) == "autumn-27-play"
}
