// Finds every ring that the player could make. There are about two thousand, so this measures them
// with a trie, which is far quicker than going through the word list as wall.stet does.
import ./herd { Herd, Swap, after_swaps, rearranged, ring_size, traded }
import ./measure { wall_of }
import ./trie { Trie }
import ./words

part proofs/search

// A ring that can be reached, the fewest swaps that reach it, and the strengths of its joins.
pub data Defense { swaps: List<Swap>, strengths: List<Int> }

fn all_swaps() -> List<Swap> {
  claim every second in 0..ring_size {
    every first in 0..second { result.has(Swap { first, second }) }
  }

  var swaps = List<Swap>()
  for second in 0..ring_size {
    for first in 0..second { swaps.push(Swap { first, second }) }
  }

  swaps
}

type Routes = Map<List<u8>, List<Swap>>

spec fn are_right(routes: Routes, letters: [u8], swap_limit: Int) -> Bool {
  every ring, route in routes {
    route.size <= swap_limit and ring == rearranged(letters, route)
  }
}

spec fn has_ring(routes: Routes, letters: [u8]) -> Bool {
  any ring, _ in routes { ring == letters }
}

spec fn are_complete(routes: Routes, letters: [u8], swap_limit: Int) -> Bool {
  every swaps: List<Swap> {
    swaps.size > swap_limit or has_ring(routes, rearranged(letters, swaps))
  }
}

// Maps each spelling within so many swaps to a shortest way there.
fn reachable(letters: [u8], swap_limit: Size) -> Routes {
  proved require letters.size == ring_size
  claim are_right(result, letters, swap_limit) and are_complete(result, letters, swap_limit)
  claim result.has(letters)

  var routes = Routes()
  routes[letters] = []
  for done in 0..swap_limit {
    invariant are_right(routes, letters, done) and are_complete(routes, letters, done)
    invariant routes.has(letters)

    earlier = copy routes
    for ring, route in earlier {
      invariant are_right(routes, letters, done + 1)
      invariant every other, _ in earlier { routes.has(other) }
      invariant every other, _ in earlier {
        _rest.has(other) or every swap: Swap { has_ring(routes, traded(other, swap)) }
      }

      add_neighbors(edit routes, ring, route)
    }

    proof one_swap_further(earlier, routes, letters, done)
  }

  routes
}

// Adds each ring that's one swap away from this one, unless there's a way there already.
fn add_neighbors(edit routes: Routes, ring: List<u8>, route: List<Swap>) {
  proved require ring.size == ring_size and routes.has(ring)
  claim every other, _ in old routes { routes.has(other) }
  claim every other, way in routes {
    (old routes).get(other) == way
      or any swap: Swap { other == traded(ring, swap) and way == route + [swap] }
  }

  claim every swap: Swap { has_ring(routes, traded(ring, swap)) }

  swaps = all_swaps()
  for done, swap in swaps {
    invariant every other, _ in old routes { routes.has(other) }
    invariant every other, way in routes {
      (old routes).get(other) == way
        or any it: Swap { other == traded(ring, it) and way == route + [it] }
    }

    invariant every it in swaps[..done] { has_ring(routes, traded(ring, it)) }

    var next = ring
    next.swap(swap.first, swap.second)
    prove next == traded(ring, swap)
    if not routes.has(next) { routes[next] = route + [swap] }
  }

  prove every swap: Swap { has_ring(routes, traded(ring, swap)) } by {
    prove if swap.first == swap.second { traded(ring, swap) == ring }
    prove traded(ring, swap) == traded(ring, Swap { first: swap.second, second: swap.first })
  }
}

pub fn defenses(opening: Herd, swap_limit: Size) -> List<Defense> {
  // The quick count is the proved one.
  claim every it in result {
    it.swaps.size <= swap_limit and it.strengths == wall_of(after_swaps(opening, it.swaps))
  }

  // No ring is missed.
  claim result.size > 0
  claim every swaps: List<Swap> {
    swaps.size > swap_limit
      or any it in result { it.strengths == wall_of(after_swaps(opening, swaps)) }
  }

  proof words.list_is_sound()
  trie = Trie(words.listed)
  routes = reachable(opening.letters(), swap_limit)
  prove every ring, route in routes { ring == after_swaps(opening, route).letters() } by {
    letters_follow_oxen(opening, route)
  }

  prove every ring, _ in routes { trie.can_count(ring) }
  found = routes.map((ring, swaps) => Defense { swaps, strengths: trie.strengths(ring) })
  prove every it in found { it.strengths == wall_of(after_swaps(opening, it.swaps)) } by {
    measure.crossings_are_strengths(after_swaps(opening, it.swaps))
  }

  prove every swaps: List<Swap> {
    if swaps.size <= swap_limit {
      any it in found { it.strengths == wall_of(after_swaps(opening, swaps)) }
    }
  } by {
    prove has_ring(routes, after_swaps(opening, swaps).letters())
    prove any it in found {
      after_swaps(opening, it.swaps).letters() == after_swaps(opening, swaps).letters()
    }
  }

  found
}

// Between walls that are equally strong, this takes the one that needs fewer swaps.
pub fn strongest(found: [Defense]) -> Defense {
  proved require found.size > 0
  claim found.has(result) and every it in found { it.strengths.sum() <= result.strengths.sum() }

  found.max_by(it => (it.strengths.sum(), -it.swaps.size)) else panic("there are no defenses")
}
