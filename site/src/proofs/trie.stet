part of trie

spec fn is_read(spelling: [u8], letters: [u8], start: Place) -> Bool {
  letters.size == ring_size
    and every at in 0..spelling.size { letters[(start + at) % ring_size] == spelling[at] }
}

// How many words of at most this size read from `start` across the join.
spec fn count_up_to(size: Int, listed: [Text], letters: [u8], start: Place, join: Int) -> Int {
  listed.count(word => word.size <= size and reads_across(word, letters, start, join))
}

// If no word begins with these letters, the shorter words are all that there are.
proof fn none_is_longer(spelling: [u8], listed: [Text], letters: [u8], start: Place, join: Int) {
  require is_read(spelling, letters, start)
  require every word in listed { not is_prefix(spelling, word.bytes) }
  claim count_up_to(spelling.size - 1, listed, letters, start, join)
    == listed.count(word => reads_across(word, letters, start, join))
}

// Only one word of each size can read from a place, and it's listed at most once.
proof fn one_letter_more(spelling: [u8], listed: [Text], letters: [u8], start: Place, join: Int) {
  require is_read(spelling, letters, start) and has_no_repeats(listed)
  claim count_up_to(spelling.size, listed, letters, start, join)
    == count_up_to(spelling.size - 1, listed, letters, start, join)
      + Int((any word in listed { word.bytes == spelling }) and covers(start, spelling.size, join))

  if listed.last() is some(last) {
    one_letter_more(spelling, listed[..listed.size - 1], letters, start, join)
  }
}
