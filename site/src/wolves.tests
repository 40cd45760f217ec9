import ./herd { Ox }
import ./words
import ./testing/letters { can_spell, herd_of }

test "wolves come to every wave, within its limits, and its answer holds them" {
  number = each(1..=12)
  var rng = random.stream(each(0..3), number)
  threat = threat_of(number)
  var wave = gather(Herd.shuffled(edit rng), threat, edit rng)
  expect 1 <= wave.packs.size <= threat.packs
  expect wave.packs.sum(pack => pack.wolves) <= threat.wolves
  wave.play_answer()
  expect wave.held() == wave.packs
}

test "wolves go to the only join that has no word" {
  // Only the join from D to H is bare: STARED is on one side of it, and HOP on the other.
  opening = herd_of("STAREDHOPING AEELMT")
  expect wall_of(opening).count(strength => strength == 0) == 1
  var rng = random.new(each(0..5))
  expect gather(opening, threat_of(1), edit rng).packs == [Pack { join: 5, wolves: 1 }]
}

test "a ring with one vowel still gets a wolf" {
  var rng = random.new(1)
  expect not gather(herd_of("TTSRPNMLHGDI AAEEEO"), threat_of(1), edit rng).packs.is_empty()
}

// Every choice of twelve letters that could be standing in the ring, each in alphabetical order.
fn possible_rings() -> Set<List<u8>> {
  var rings = Set<List<u8>>()
  for chosen in 0..1 << Ox.all.size {
    if u32(chosen).count_ones() != ring_size { continue }
    rings.add(Ox.all.filter(ox => (chosen >> Int(ox)) & 1 == 1).map(ox => ox.letter))
  }

  rings
}

// `gather` would panic at a ring where no wolf could be held, so this shows that there's none. A
// three-letter word across a join covers three of the four nearest places. If one of them has the
// right letter already, two swaps fetch the others. So a join can only be hopeless if none of its
// four letters is in a position that it has in any such word.
test "in every possible ring, two swaps can lay a word across any join" {
  short = words.listed.filter(word => word.size == 3)
  rings = possible_rings()
  expect rings.size == 5657
  for letters in rings {
    spelled = short.filter(word => can_spell(letters, word.bytes))
    never_first = letters.filter(letter => spelled.all(word => word[0] != letter))
    never_middle = letters.filter(letter => spelled.all(word => word[1] != letter))
    never_last = letters.filter(letter => spelled.all(word => word[2] != letter))
    for left in never_first.filter(letter => never_middle.has(letter)) {
      for right in never_last.filter(letter => never_middle.has(letter)) {
        for before in never_first {
          for after in never_last { expect not can_spell(letters, [before, left, right, after]) }
        }
      }
    }
  }
}
