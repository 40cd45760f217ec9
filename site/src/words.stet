// The built-in words. Only those that the herd's letters can spell are listed.

const source: [u8] = embed "words.txt"

// These are in capitals and in alphabetical order, with no repeats.
pub const listed: List<Text> = source.utf8_lossy().lines().map(line => "{line}")

// The words that have these letters side by side, shortest first.
pub fn containing(letters: Str) -> List<Text> {
  listed.filter(word => word.contains(letters)).sorted_by(word => word.size)
}
