part of wave

proof fn shared_ox_is_shared_place(wave: Wave) {
  require wave.swaps.size == 2
  claim share_an_ox(wave.oxen_of(0), wave.oxen_of(1))
    == (is_named(wave.swaps[0].first, wave.swaps[1..])
      or is_named(wave.swaps[0].second, wave.swaps[1..]))

  between = after_swaps(wave.opening, wave.swaps[..1])
  prove every later in 0..ring_size {
    every at in 0..later { between.oxen[at] != between.oxen[later] }
  } by {
    no_ox_stands_twice(between, at, later)
  }
}
