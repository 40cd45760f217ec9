part of wall

// Adding up by starting place gives the same total as adding up by word.
pub proof fn crossings_are_spans(words: [Text], letters: [u8], join: Int) {
  require 0 <= join < ring_size and every word in words { crosses_once(word, letters, join) }
  claim crossings(words, letters, ring_size, join)
    == words.count(word => spans(word, letters, join))

  if words.last() is some(last) {
    crossings_are_spans(words[..words.size - 1], letters, join)
    crossings_of_last(words, letters, ring_size, join)
  }
}

proof fn crossings_of_last(words: [Text], letters: [u8], end: Int, join: Int) {
  require 0 <= join < ring_size and every word in words { crosses_once(word, letters, join) }
  require words.size > 0 and 0 <= end <= ring_size
  claim crossings(words, letters, end, join)
    == crossings(words[..words.size - 1], letters, end, join)
      + Int(any start in 0..end { reads_across(words[words.size - 1], letters, start, join) })

  if end > 0 { crossings_of_last(words, letters, end - 1, join) }
}
