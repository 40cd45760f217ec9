import ./helpers { herd_of }

test "wolves come to every wave, within its limits, and its answer holds them" {
  number = each(1..=12)
  var rng = random.stream(each(0..3), number)
  threat = threat_of(number)
  var wave = gather(Herd.shuffled(edit rng), threat, edit rng)
  expect 1 <= wave.packs.size <= threat.packs
  expect wave.packs.sum(pack => pack.wolves) <= threat.wolves
  wave.play_answer()
  expect wave.held() == wave.packs
}

test "wolves go to the only join that has no word" {
  // Only the join from D to H is bare: STARED is on one side of it, and HOP on the other.
  opening = herd_of("STAREDHOPING AEELMT")
  expect wall_of(opening).count(strength => strength == 0) == 1
  var rng = random.new(each(0..5))
  expect gather(opening, threat_of(1), edit rng).packs == [Pack { join: 5, wolves: 1 }]
}

test "a ring with one vowel still gets a wolf" {
  var rng = random.new(1)
  expect not gather(herd_of("TTSRPNMLHGDI AAEEEO"), threat_of(1), edit rng).packs.is_empty()
}
