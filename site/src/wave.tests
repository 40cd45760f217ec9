import ./testing/letters { herd_of, spell }
import ./testing/waves { bare_herd, stared, wave_at }

test "there are two swaps, and undo gives one back" {
  var wave = wave_at([0])
  wave.play(:swap(Swap { first: 4, second: 4 }))
  expect wave.swaps_left() == 2
  for second in 1..=3 { wave.play(:swap(Swap { first: 0, second })) }
  expect spell(wave.herd()) == "NGTREDSHMPLA OEEIAT"
  wave.play(:undo)
  expect spell(wave.herd()) == "TGNREDSHMPLA OEEIAT" and wave.swaps_left() == 1
}

test "either swap can be taken back, and the other still stands" {
  (at, ring) = each((0, "GTAREDSHMPLN OEEIAT"), (1, "STNREDGHMPLA OEEIAT"))
  var wave = wave_at([0])
  wave.play_answer()
  for missing in [-1, 2] { wave.play(:take_back(missing)) }
  wave.play(:take_back(at))
  expect spell(wave.herd()) == ring and wave.swaps == [stared[1 - at]]
}

test "the first swap can't be taken back while the second has moved one of its oxen" {
  (first, second) = each((0, 2), (2, 0), (1, 2), (2, 1), (0, 1), (1, 0))
  var wave = wave_at([0])
  wave.play(:swap(Swap { first: 0, second: 1 }))
  wave.play(:swap(Swap { first, second }))
  before = copy wave
  wave.play(:take_back(0))
  expect wave == before
  wave.play(:take_back(1))
  expect spell(wave.herd()) == "TGNREDSHMPLA OEEIAT"
  wave.play(:take_back(0))
  expect wave == wave_at([0])
}

test "a join holds as many wolves as it has words" {
  var wave = wave_at([0], wolves: 3)
  expect wave.held().is_empty()
  wave.play_answer()
  expect wave.held() == [Pack { join: 0, wolves: 3 }]
}

test "a plan is refused if it has no wolves" {
  expect Wave.of(herd_of(bare_herd), Plan { packs: [], answer: stared }) is none
  expect Wave.of(herd_of(bare_herd), Plan { packs: [Pack { join: 0, wolves: 0 }], answer: stared })
    is none
}

test "a plan is refused if it can't be held, skips a weaker join or attacks a join twice" {
  refuses = [
    Plan { packs: [Pack { join: 0, wolves: 4 }], answer: stared },
    Plan { packs: [Pack { join: 3, wolves: 1 }], answer: stared },
    Plan { packs: [Pack { join: 0, wolves: 1 }, Pack { join: 0, wolves: 1 }], answer: stared },
  ]
  for plan in refuses { expect Wave.of(herd_of(bare_herd), plan) is none }
}
