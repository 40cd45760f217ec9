part of search

proof fn one_swap_further(earlier: Routes, routes: Routes, letters: [u8], done: Size) {
  require are_complete(earlier, letters, done)
  require every ring, _ in earlier { routes.has(ring) }
  require every ring, _ in earlier {
    every swap: Swap { has_ring(routes, traded(ring, swap)) }
  }

  claim are_complete(routes, letters, done + 1)

  prove every swaps: List<Swap> {
    if swaps.size <= done + 1 { has_ring(routes, rearranged(letters, swaps)) }
  } by {
    if swaps.size > done { prove has_ring(earlier, rearranged(letters, swaps[..done])) }
  }
}

proof fn letters_follow_oxen(opening: Herd, swaps: [Swap]) {
  claim after_swaps(opening, swaps).letters() == rearranged(opening.letters(), swaps)

  letters_follow(opening.oxen, opening.letters(), swaps)
}

proof fn letters_follow(oxen: [Ox], letters: [u8], swaps: [Swap]) {
  require letters.size == ring_size <= oxen.size
  require every place in 0..ring_size { letters[place] == oxen[place].letter }
  claim every place in 0..ring_size {
    rearranged(letters, swaps)[place] == rearranged(oxen, swaps)[place].letter
  }

  if swaps.size > 0 { letters_follow(oxen, letters, swaps[..swaps.size - 1]) }
}
