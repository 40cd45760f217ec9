// The words that read clockwise in a ring of letters, and the strength that they give its joins.
import ./herd { Place, ring_size }

part proofs/wall

// Join n is between the ox at place n and its clockwise neighbor.
pub type Join = Int where 0 <= it < ring_size

// A word in the ring, and the place of its first letter.
pub data Reading { word: Text, start: Place }

pub fn next_place(place: Place) -> Place { (place + 1) % ring_size }

// This is the brief's rule. A word spans a join if it reads clockwise from some place, wrapping
// around if need be, and one of its letters other than the last stands just before that join.
pub spec fn spans(word: Str, letters: [u8], join: Int) -> Bool {
  letters.size == ring_size and any start in 0..ring_size {
    (every i in 0..word.size { letters[(start + i) % ring_size] == word[i] })
      and (any i in 0..word.size - 1 { (start + i) % ring_size == join })
  }
}

pub spec fn reads(word: Str, letters: [u8], start: Int) -> Bool {
  letters.size == ring_size
    and start >= 0
    and every i in 0..word.size { letters[(start + i) % ring_size] == word[i] }
}

pub spec fn covers(start: Int, length: Int, join: Int) -> Bool {
  any i in 0..length - 1 { (start + i) % ring_size == join }
}

// Where this is true of every word, counting words and counting readings come to the same.
pub spec fn crosses_once(word: Str, letters: [u8], join: Int) -> Bool {
  every start in 0..ring_size {
    every other in 0..start {
      not (reads_across(word, letters, start, join) and reads_across(word, letters, other, join))
    }
  }
}

pub spec fn reads_across(word: Str, letters: [u8], start: Int, join: Int) -> Bool {
  reads(word, letters, start) and covers(start, word.size, join)
}

fn reads_from(word: Str, letters: [u8], start: Place) -> Bool {
  require letters.size == ring_size
  claim result == every i in 0..word.size { letters[(start + i) % ring_size] == word[i] }

  for i in 0..word.size {
    if letters[(start + i) % ring_size] != word[i] { return false }
  }

  true
}

fn reaches(start: Place, length: Size, join: Join) -> Bool {
  claim result == any i in 0..length - 1 { (start + i) % ring_size == join }

  for i in 0..length - 1 {
    if (start + i) % ring_size == join { return true }
  }

  false
}

fn binds(word: Str, letters: [u8], join: Join) -> Bool {
  require letters.size == ring_size
  claim result == spans(word, letters, join)

  for start in 0..ring_size {
    if reads_from(word, letters, start) and reaches(start, word.size, join) { return true }
  }

  false
}

// The strength of each join.
pub fn strengths(words: [Text], letters: [u8]) -> List<Int> {
  require letters.size == ring_size
  claim result.size == ring_size
  claim every join in 0..ring_size {
    result[join] == words.count(word => spans(word, letters, join))
  }

  List.filled_by(ring_size, join => words.count(word => binds(word, letters, join)))
}

pub fn Reading.crosses(self, join: Join) -> Bool {
  claim result == covers(@start, @word.size, join)

  reaches(@start, @word.size, join)
}

// How many times a word crosses this join, of those that start before the place `end`.
pub spec fn crossings(words: [Text], letters: [u8], end: Int, join: Int) -> Int {
  range_list(0, end).sum(start => words.count(word => reads_across(word, letters, start, join)))
}

// Every word in the ring, clockwise from the top.
pub fn readings(words: [Text], letters: [u8]) -> List<Reading> {
  require letters.size == ring_size
  claim every it in result { words.has(it.word) and reads(it.word, letters, it.start) }
  claim every start in 0..ring_size {
    every word in words {
      if reads(word, letters, start) { result.any(it => it.word == word and it.start == start) }
    }
  }

  claim every join in 0..ring_size {
    result.count(it => covers(it.start, it.word.size, join))
      == crossings(words, letters, ring_size, join)
  }

  var found = List<Reading>()
  for start in 0..ring_size {
    // So far, it has just the words that start before this place.
    invariant every join in 0..ring_size {
      found.count(it => covers(it.start, it.word.size, join))
        == crossings(words, letters, start, join)
    }

    for done, word in words {
      // Each word that reads from here adds one to the joins that it crosses.
      invariant every join in 0..ring_size {
        found.count(it => covers(it.start, it.word.size, join))
          == crossings(words, letters, start, join)
            + words[..done].count(it => reads_across(it, letters, start, join))
      }

      if reads_from(word, letters, start) { found.push(Reading { word, start }) }
    }
  }

  found
}

pub fn words_across(found: [Reading], join: Join) -> List<Text> {
  claim result == found.filter(it => covers(it.start, it.word.size, join)).map(it => it.word)
  claim result.size == found.count(it => covers(it.start, it.word.size, join))

  found.filter(it => it.crosses(join)).map(it => it.word)
}
