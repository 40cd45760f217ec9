part of measure

pub proof fn crossings_are_strengths(herd: Herd) {
  claim every join in 0..ring_size {
    wall.crossings(words.listed, herd.letters(), ring_size, join) == strength(herd, join)
  }

  prove every join in 0..ring_size {
    wall.crossings(words.listed, herd.letters(), ring_size, join) == strength(herd, join)
  } by {
    prove every word in words.listed { wall.crosses_once(word, herd.letters(), join) } by {
      fit_word_crosses_once(word, herd, join)
    }

    wall.crossings_are_spans(words.listed, herd.letters(), join)
  }
}

// To cross a join twice, a word has to overlap itself, and each of its letters has to be in the
// ring twice. The word list rules out one or the other.
proof fn fit_word_crosses_once(word: Str, herd: Herd, join: Int) {
  require words.is_fit(word)
  claim wall.crosses_once(word, herd.letters(), join)

  letters = herd.letters()
  prove every start in 0..ring_size {
    every other in 0..start {
      if wall.reads_across(word, letters, start, join) {
        not wall.reads_across(word, letters, other, join)
      }
    }
  } by {
    if wall.reads_across(word, letters, other, join) {
      crossing_twice_overlaps(word, letters, start, other, join)
      prove every at in 0..word.size { not is_worn_once(word[at]) } by {
        repeated_letter_is_shared(herd, (start + at) % ring_size, (other + at) % ring_size)
      }
    }
  }
}

proof fn crossing_twice_overlaps(word: Str, letters: [u8], start: Place, other: Place, join: Int) {
  require start != other and word.size <= ring_size
  require wall.reads_across(word, letters, start, join)
    and wall.reads_across(word, letters, other, join)
  claim words.can_overlap_itself(word)

  (a, b) = ((join - start + ring_size) % ring_size, (join - other + ring_size) % ring_size)
  if a < b {
    overlaps_by(word, letters, other, start, b - a)
  } else {
    overlaps_by(word, letters, start, other, a - b)
  }
}

proof fn overlaps_by(word: Str, letters: [u8], first: Place, second: Place, shift: Int) {
  require 1 <= shift < word.size - 1 and (first + shift) % ring_size == second
  require wall.reads(word, letters, first) and wall.reads(word, letters, second)
  claim words.can_overlap_itself(word)
}

proof fn repeated_letter_is_shared(herd: Herd, a: Place, b: Place) {
  require a != b and herd.oxen[a].letter == herd.oxen[b].letter
  claim not is_worn_once(herd.oxen[a].letter)

  no_ox_stands_twice(herd, min(a, b), max(a, b))
}
