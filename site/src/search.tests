import random
import ./testing/letters { herd_of }

// One ring is unchanged, 66 have one swap, 440 turn three oxen and 1,485 trade two pairs.
expect defenses(herd_of("STAREDGHMPLN AEEIOT"), 2).size == 1 + 66 + 440 + 1485

test "the quick count agrees with the proved one" {
  var rng = random.new(each(0..10))
  opening = Herd.shuffled(edit rng)
  var found = defenses(opening, 2)
  found.sort_by(defense => -defense.strengths.sum())
  for defense in found[..10] + rng.sample(found, 10) {
    expect defense.strengths == wall_of(after_swaps(opening, defense.swaps))
  }
}
