// A herd's wall, as the built-in words make it.
import ./herd { Herd, Place, is_worn_once, no_ox_stands_twice, ring_size }
import ./wall { Reading }
import ./words

part proofs/measure

pub spec fn strength(herd: Herd, join: Int) -> Int {
  words.listed.count(word => wall.spans(word, herd.letters(), join))
}

pub fn wall_of(herd: Herd) -> List<Int> {
  claim result.size == ring_size
  claim every join in 0..ring_size { result[join] == strength(herd, join) }

  wall.strengths(words.listed, herd.letters())
}

// The words to show. As many of them cross each join as its strength.
pub fn readings_of(herd: Herd) -> List<Reading> {
  claim every it in result {
    words.listed.has(it.word) and wall.reads(it.word, herd.letters(), it.start)
  }

  claim every start in 0..ring_size {
    every word in words.listed {
      if wall.reads(word, herd.letters(), start) {
        result.any(it => it.word == word and it.start == start)
      }
    }
  }

  claim every join in 0..ring_size {
    result.count(it => wall.covers(it.start, it.word.size, join)) == strength(herd, join)
  }

  proof crossings_are_strengths(herd)
  wall.readings(words.listed, herd.letters())
}
