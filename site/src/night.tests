import ./fairness { Plan }
import ./testing/letters { herd_of }
import ./testing/nights { hold }
import ./testing/waves { bare_herd, stared }

test "a night that's played well reaches dawn with every calf" {
  season = each(Season.autumn, Season.winter, Season.polar)
  var night = Night(season, each(1..=4))
  for number in 1..=season.waves {
    expect night.stage() == :planning and night.wave_number() == number
    expect not night.wave.packs.is_empty()
    hold(edit night)
    night.next_wave()
  }

  expect night.stage() == :dawn and night.calves() == season.calves
}

test "each broken join costs a calf, and the night ends with the last" {
  var night = Night(:autumn, 1), calves = List<Int>()
  while not night.is_over() {
    night.play(:charge)
    calves.push(night.calves())
    night.next_wave()
  }

  expect calves == [2, 1, 0] and night.stage() == :scattered
}

test "a hint gives the words, the next makes the swaps, and showing those again is free" {
  var night = Night(:autumn, 1)
  night.play(:hint)
  expect night.help == :words and night.hints_left == 3 and night.wave.swaps.is_empty()
  night.play(:hint)
  night.play(:undo)
  night.play(:hint)
  expect night.hints_left == 2 and night.wave.held() == night.wave.packs
}

test "hints run out" {
  var night = Night { ..Night(:autumn, 1), hints_left: 1 }
  night.play(:hint)
  night.play(:hint)
  expect night.help == :words and night.wave.swaps.is_empty() and not night.can_hint()
}

test "a night is under way whenever it's unfinished and differs from a fresh one" (
  moves: List<Move>,
) {
  fresh = Night(:autumn, 26)
  var night = copy fresh
  for move in moves {
    night.play(move)
    expect night.is_under_way() == (night != fresh and not night.is_over())
    night.next_wave()
    expect night.is_under_way() == (night != fresh and not night.is_over())
  }
}

expect Night(:winter, 7) == Night(:winter, 7)
expect Night(:winter, 7).wave != Night(:winter, 8).wave

test "a report counts each wolf that's turned back, and each join that breaks" {
  packs: List<Pack> = [Pack { join: 0, wolves: 3 }, Pack { join: 2, wolves: 2 }]
  var faced = Wave.of(herd_of(bare_herd), Plan { packs, answer: stared }) else panic("it's unfair")
  expect report_on(faced).broken == 2
  faced.play_answer()
  expect report_on(faced) == Report { held: 2, broken: 0, wolves_turned: 5, wall: 21 }
  expect report_on(faced).points() == 71
}

// Friends compare their scores by a night's number, so no later change may deal it differently.
test "a night's number decides its rings and its wolves" {
  var night = Night(:polar, 3), dealt = List<Text>()
  while not night.is_over() {
    packs = night.wave.packs.map(pack => "{pack.wolves} at {pack.join}").join(", ")
    dealt.push("{night.wave.opening.letters().utf8_lossy()}: {packs}")
    hold(edit night)
    night.next_wave()
  }

  expect night.score() == 979
  expect dealt == [
    "OEIETTAPERMA: 1 at 3",
    "TEEGHTAPERMA: 2 at 3",
    "THELNTAPERGA: 1 at 2, 1 at 3",
    "TASDITAPERGH: 2 at 1, 1 at 3",
    "POMELTATERGH: 2 at 0, 2 at 11",
    "ENMEHTATERGA: 1 at 0, 1 at 1, 1 at 11",
    "IDSEHTAMERAO: 1 at 4, 1 at 10, 2 at 11",
    "TOSHPLAMEREN: 1 at 0, 2 at 3, 2 at 4",
    "GESTADPLEREN: 2 at 1, 4 at 10",
    "GITTELPDEROH: 2 at 3, 1 at 6, 1 at 10",
    "GDTAMLESERAN: 1 at 0, 2 at 4, 2 at 6",
    "HETMPIOTDRAN: 2 at 2, 1 at 3, 2 at 5",
  ]
}
