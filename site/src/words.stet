// The built-in words. Only those that the herd's letters can spell are listed.
import ./herd { is_worn_once, ring_size }

const source: [u8] = embed "words.txt"

// Whether the last two letters or more are also the first, as in TEMPLATE. In a ring such as
// TEMPLATEMPLA, that word would cross one join twice, but the herd has only one M.
pub fn can_overlap_itself(word: Str) -> Bool {
  any shift in 1..word.size - 1 {
    every at in 0..word.size - shift { word[at] == word[at + shift] }
  }
}

pub fn is_fit(word: Str) -> Bool {
  3 <= word.size <= ring_size
    and word.bytes.all(letter => 'A' <= letter <= 'Z')
    and (word.bytes.any(is_worn_once) or not can_overlap_itself(word))
}

fn is_in_order(list: [Text]) -> Bool {
  every at in 1..list.size { list[at - 1] < list[at] }
}

// The build tests this, so a list with a repeat or an unfit word doesn't compile.
pub type WordList = List<Text> where it.all(word => is_fit(word)) and is_in_order(it)

pub const listed: WordList = source.utf8_lossy().lines().map(line => "{line}")

pub spec fn has_no_repeats(list: [Text]) -> Bool {
  every later in 0..list.size {
    every at in 0..later { list[at] != list[later] }
  }
}

pub proof fn list_is_sound() {
  claim every word in listed { is_fit(word) }
  claim has_no_repeats(listed)

  order_rules_out_repeats(listed)
}

proof fn order_rules_out_repeats(list: [Text]) {
  require is_in_order(list)
  claim every later in 0..list.size {
    every at in 0..later { list[at] < list[later] }
  }

  if list.size > 0 { order_rules_out_repeats(list[..list.size - 1]) }
}

// The words that have these letters side by side, shortest first.
pub fn containing(letters: Str) -> List<Text> {
  listed.filter(word => word.contains(letters)).sorted_by(word => word.size)
}
