import ./herd { Swap }
import ./testing/letters { spell }
import ./testing/waves { bare_herd, wave_at }

test "an ox that withstands packs on both sides goes inside once" {
  var wave = wave_at([0, 1])
  wave.play_answer()
  expect spell(rested(wave)) == "OEEREDGHMPLN IATSTA"
}

test "nobody rests after a join breaks" { expect spell(rested(wave_at([0, 1]))) == bare_herd }

test "where one join holds and the next breaks, only the oxen at the first rest" {
  var wave = wave_at([0, 1])

  // LAST wraps across join 0, and ends there.
  wave.play(:swap(Swap { first: 0, second: 6 }))
  wave.play(:swap(Swap { first: 2, second: 7 }))
  expect spell(wave.herd()) == "STHREDGNMPLA OEEIAT" and wave.held().map(it => it.join) == [0]
  expect spell(rested(wave)) == "OEHREDGNMPLA EIATST"
}
