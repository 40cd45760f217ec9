part of search

// Whatever n + 1 swaps can reach is one swap away from a ring that n can.
proof fn one_swap_further(earlier: Routes, routes: Routes, letters: [u8], done: Size) {
  require are_complete(earlier, letters, done)
  require every ring, _ in earlier { routes.has(ring) }
  require every ring, _ in earlier {
    every swap: Swap { has_ring(routes, traded(ring, swap)) }
  }

  claim are_complete(routes, letters, done + 1)
}

// The search moves letters where the player moves oxen, and that comes to the same.
proof fn letters_follow_oxen(opening: Herd, swaps: [Swap]) {
  claim after_swaps(opening, swaps).letters() == rearranged(opening.letters(), swaps)
}
