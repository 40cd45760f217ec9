// Counts the words across each join by following the ring's letters down a tree of the word list.
import ./herd { Place, ring_size }
import ./wall { covers, crossings, reads_across }
import ./words { has_no_repeats }

part proofs/trie

const alphabet_size = 26

// A child of 0 means that no word goes on with that letter, since node 0 is the root.
// `spelling` is the letters that lead here from the root.
type Node {
  children: List<Int> = List.filled(alphabet_size, 0),
  is_word: Bool = false,
  spelling: ProofOnly<List<u8>>,
}

// It holds `listed`, and the first letters of the next word, which are `partial`.
pub type Trie {
  nodes: List<Node>,
  pub readonly listed: ProofOnly<List<Text>> = proof_only([]),
  partial: ProofOnly<List<u8>> = proof_only([]),
}
  claim @nodes.size > 0 and @nodes[0].spelling.size == 0
  claim every node in @nodes { node.children.size == alphabet_size }
  claim every node in @nodes {
    node.is_word == any word in @listed { word.bytes == node.spelling }
  }
  // Each node spells the start of some word, and no two spell the same.
  claim every node in @nodes { is_begun(node.spelling, @listed, @partial) }
  claim every at, node in @nodes {
    every other_at, other in @nodes { at == other_at or node.spelling != other.spelling }
  }
  // A child spells one letter more, and is only missing where no word goes on that way.
  claim every node in @nodes {
    every index, child in node.children {
      if child == 0 {
        not is_begun(node.spelling + [u8(index + 'A')], @listed, @partial)
      } else {
        0 < child < @nodes.size and @nodes[child].spelling == node.spelling + [u8(index + 'A')]
      }
    }
  }

spec fn is_prefix(first: [u8], word: [u8]) -> Bool {
  first.size <= word.size and every at in 0..first.size { first[at] == word[at] }
}

spec fn is_begun(first: [u8], listed: [Text], partial: [u8]) -> Bool {
  is_prefix(first, partial) or any word in listed { is_prefix(first, word.bytes) }
}

pub spec fn are_capitals(letters: [u8]) -> Bool {
  every letter in letters { 'A' <= letter <= 'Z' }
}

pub fn Trie.new(listed: [Text]) -> Trie {
  proved require every word in listed { are_capitals(word.bytes) }
  claim result.listed == listed

  var trie = Trie { nodes: [Node { spelling: proof_only([]) }] }
  for word in listed {
    var at = 0
    for letter in word.bytes { at = trie.add_letter(at, letter) }

    trie.end_word(at, word)
  }

  trie
}

// Returns the node that this letter leads to, which is made if need be.
fn Trie.add_letter(edit self, at: Int, letter: u8) -> Int {
  proved require 0 <= at < @nodes.size and @nodes[at].spelling == @partial and 'A' <= letter <= 'Z'
  claim @partial == old @partial + [letter] and identical(@listed, old @listed)
  claim 0 <= result < @nodes.size and @nodes[result].spelling == @partial

  @partial = proof_only(@partial + [letter])
  if @nodes[at].children[letter - 'A'] == 0 {
    @nodes[at].children[letter - 'A'] = @nodes.size
    @nodes.push(Node { spelling: proof_only(@partial) })
  }

  @nodes[at].children[letter - 'A']
}

fn Trie.end_word(edit self, at: Int, word: Text) {
  proved require 0 <= at < @nodes.size
    and @nodes[at].spelling == @partial
    and @partial == word.bytes
  claim @listed == old @listed + [word] and @partial.size == 0

  @nodes[at].is_word = true
  @listed = proof_only(@listed + [word])
  @partial = proof_only([])
}

pub spec fn Trie.can_count(self, letters: [u8]) -> Bool {
  letters.size == ring_size
    and are_capitals(letters)
    and has_no_repeats(@listed)
    and every word in @listed { word.size <= ring_size }
}

pub fn Trie.strengths(self, letters: [u8]) -> List<Int> {
  proved require @can_count(letters)
  claim result.size == ring_size
  claim every join in 0..ring_size { result[join] == crossings(@listed, letters, ring_size, join) }

  var totals = List.filled(ring_size, 0)
  for start in 0..ring_size {
    invariant totals.size == ring_size

    @count_words_from(start, letters, edit totals)
  }

  totals
}

fn Trie.count_words_from(self, start: Place, letters: [u8], edit totals: List<Int>) {
  proved require @can_count(letters) and totals.size == ring_size
  claim totals.size == ring_size
  claim every join in 0..ring_size {
    totals[join]
      == old totals[join] + @listed.count(word => reads_across(word, letters, start, join))
  }

  var at = 0
  for last in 0..ring_size {
    invariant 0 <= at < @nodes.size and @nodes[at].spelling.size == last

    // The words of up to `last` letters have been counted.
    invariant every join in 0..ring_size {
      totals[join] == old totals[join] + count_up_to(last, @listed, letters, start, join)
    }

    letter = letters[(start + last) % ring_size]
    spec spelling = @nodes[at].spelling + [letter]
    prove is_read(spelling, letters, start)
    at = @nodes[at].children[letter - 'A']
    if at == 0 {
      prove every word in @listed { not is_prefix(spelling, word.bytes) }
      prove every join in 0..ring_size {
        count_up_to(last, @listed, letters, start, join)
          == @listed.count(word => reads_across(word, letters, start, join))
      } by {
        none_is_longer(spelling, @listed, letters, start, join)
      }

      return
    }

    prove every join in 0..ring_size {
      count_up_to(last + 1, @listed, letters, start, join)
        == count_up_to(last, @listed, letters, start, join)
          + Int(@nodes[at].is_word and covers(start, last + 1, join))
    } by {
      one_letter_more(spelling, @listed, letters, start, join)
    }

    if @nodes[at].is_word { strengthen(edit totals, start, last + 1) }
  }
}

// Adds one to each join between the letters of a word.
fn strengthen(edit totals: List<Int>, start: Place, length: Int) {
  proved require totals.size == ring_size and 1 <= length <= ring_size
  claim totals.size == ring_size
  claim every join in 0..ring_size {
    totals[join] == old totals[join] + Int(covers(start, length, join))
  }

  for step in 0..length - 1 { totals[(start + step) % ring_size] += 1 }
}
