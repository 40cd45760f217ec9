// Herds and words that are written out as letters.
import ../herd { Herd, Ox }

// Makes a herd from the ring's letters, a space, and the letters of those who are resting.
pub fn herd_of(letters: Str) -> Herd {
  var oxen = List<Ox>()
  for letter in letters.replace(" ", "").bytes {
    ox = Ox.all.first_where(it => it.letter == letter and not oxen.has(it))
    oxen.push(ox else panic("no ox is left to wear that letter"))
  }

  Herd.of(oxen) else panic("some oxen are missing")
}

pub fn spell(herd: Herd) -> Text {
  "{herd.letters().utf8_lossy()} {herd.resting().map(ox => ox.letter).utf8_lossy()}"
}

pub fn can_spell(letters: [u8], word: [u8]) -> Bool {
  word.all(letter => word.count(it => it == letter) <= letters.count(it => it == letter))
}
