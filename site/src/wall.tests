import random
import ./herd { Herd }
import ./words { listed }

fn words_in(ring: Str) -> List<Text> { readings(listed, ring.bytes).map(it => it.word) }

test "overlapping words add up" {
  expect words_in("STAREDGHMPLN") == ["STAR", "STARE", "STARED", "TAR", "TARE", "ARE", "RED"]
  expect strengths(listed, "STAREDGHMPLN".bytes) == [3, 5, 6, 5, 2, 0, 0, 0, 0, 0, 0, 0]
}

test "a word can wrap around the top of the ring" {
  expect strengths(listed, "REDGHMPLNSTA".bytes) == [5, 2, 0, 0, 0, 0, 0, 0, 0, 3, 5, 6]
}

test "a word doesn't count counterclockwise" {
  expect words_in("HOTNRLMPDGST") == ["HOT"]
  expect words_in("TOHNRLMPDGST").is_empty()
}

test "a join's strength is the number of readings shown across it" (seed: u16) {
  var rng = random.new(seed)
  letters = Herd.shuffled(edit rng).letters()
  shown = readings(listed, letters)
  for join, strength in strengths(listed, letters) {
    expect strength == shown.count(it => it.crosses(join))
  }
}

test "a word that crosses a join twice counts once, though no herd can spell such a ring" {
  expect words_in("TEMPLATEMPLA").count(word => word == "TEMPLATE") == 2
  expect strengths(["TEMPLATE"], "TEMPLATEMPLA".bytes) == List.filled(12, 1)
}

test "a word that's in the ring twice strengthens both places" {
  expect words_in("EATLDMEATNPG") == ["EAT", "MEAT", "EAT"]
  expect strengths(listed, "EATLDMEATNPG".bytes) == [1, 1, 0, 0, 0, 1, 2, 2, 0, 0, 0, 0]
}
