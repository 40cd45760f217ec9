// The words that read clockwise in a ring of letters, and the strength that they give its joins.
import ./herd { Place, ring_size }

// Join n is between the ox at place n and its clockwise neighbor.
pub type Join = Int where 0 <= it < ring_size

// A word in the ring, and the place of its first letter.
pub data Reading { word: Text, start: Place }

pub fn next_place(place: Place) -> Place { (place + 1) % ring_size }

// This is the brief's rule. A word spans a join if it reads clockwise from some place, wrapping
// around if need be, and one of its letters other than the last stands just before that join.
pub spec fn spans(word: Str, letters: [u8], join: Int) -> Bool {
  letters.size == ring_size and any start in 0..ring_size {
    (every i in 0..word.size { letters[(start + i) % ring_size] == word[i] })
      and (any i in 0..word.size - 1 { (start + i) % ring_size == join })
  }
}

fn reads_from(word: Str, letters: [u8], start: Place) -> Bool {
  require letters.size == ring_size
  claim result == every i in 0..word.size { letters[(start + i) % ring_size] == word[i] }

  for i in 0..word.size {
    if letters[(start + i) % ring_size] != word[i] { return false }
  }

  true
}

fn reaches(start: Place, length: Size, join: Join) -> Bool {
  claim result == any i in 0..length - 1 { (start + i) % ring_size == join }

  for i in 0..length - 1 {
    if (start + i) % ring_size == join { return true }
  }

  false
}

fn binds(word: Str, letters: [u8], join: Join) -> Bool {
  require letters.size == ring_size
  claim result == spans(word, letters, join)

  for start in 0..ring_size {
    if reads_from(word, letters, start) and reaches(start, word.size, join) { return true }
  }

  false
}

// The strength of each join.
pub fn strengths(words: [Text], letters: [u8]) -> List<Int> {
  require letters.size == ring_size
  claim result.size == ring_size
  claim every join in 0..ring_size {
    result[join] == words.count(word => spans(word, letters, join))
  }

  List.filled_by(ring_size, join => words.count(word => binds(word, letters, join)))
}

pub fn Reading.crosses(self, join: Join) -> Bool { reaches(@start, @word.size, join) }

// Every word in the ring, clockwise from the top.
pub fn readings(words: [Text], letters: [u8]) -> List<Reading> {
  require letters.size == ring_size

  var found = List<Reading>()
  for start in 0..ring_size {
    for word in words {
      if reads_from(word, letters, start) { found.push(Reading { word, start }) }
    }
  }

  found
}
