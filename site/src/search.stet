// Finds every ring that the player could make. There are about two thousand, so this measures them
// with a trie, which is far quicker than going through the word list as wall.stet does.
import ./herd { Swap, ring_size }
import ./words

const alphabet_size = 26

// A child of 0 means that no word goes on with that letter, since node 0 is the root.
type Node { children: List<Int> = List.filled(alphabet_size, 0), is_word: Bool = false }

type Trie { nodes: List<Node> }

fn Trie.new(listed: [Text]) -> Trie {
  var nodes: List<Node> = [Node {}]
  for word in listed {
    var at = 0
    for letter in word.bytes {
      if nodes[at].children[letter - 'A'] == 0 {
        nodes[at].children[letter - 'A'] = nodes.size
        nodes.push(Node {})
      }

      at = nodes[at].children[letter - 'A']
    }

    nodes[at].is_word = true
  }

  Trie { nodes }
}

fn Trie.strengths(self, letters: [u8]) -> List<Int> {
  var totals = List.filled(ring_size, 0)
  for start in 0..ring_size {
    var at = 0
    for last in 0..ring_size {
      at = @nodes[at].children[letters[(start + last) % ring_size] - 'A']
      if at == 0 { break }
      if not @nodes[at].is_word { continue }
      for step in 0..last { totals[(start + step) % ring_size] += 1 }
    }
  }

  totals
}

// A ring that can be reached, the fewest swaps that reach it, and the strengths of its joins.
pub data Defense { swaps: List<Swap>, strengths: List<Int> }

fn all_swaps() -> List<Swap> {
  var swaps = List<Swap>()
  for second in 0..ring_size {
    for first in 0..second { swaps.push(Swap { first, second }) }
  }

  swaps
}

// Maps each spelling within so many swaps to a shortest way there.
fn reachable(letters: [u8], swap_limit: Int) -> Map<List<u8>, List<Swap>> {
  var routes = Map<List<u8>, List<Swap>>()
  routes[letters] = []
  for _ in 0..swap_limit {
    for ring, route in copy routes {
      for swap in all_swaps() {
        var next = ring
        next.swap(swap.first, swap.second)
        if not routes.has(next) { routes[next] = route + [swap] }
      }
    }
  }

  routes
}

pub fn defenses(letters: [u8], swap_limit: Int) -> List<Defense> {
  trie = Trie(words.listed)
  reachable(letters, swap_limit)
    .map((ring, swaps) => Defense { swaps, strengths: trie.strengths(ring) })
}
