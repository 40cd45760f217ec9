import ./herd { Ox, ring_size }

test "the list is in order, so no word is in it twice" {
  expect listed.size > 3000
  for at in 1..listed.size { expect listed[at - 1] < listed[at] }
}

// These are the copies that `stet accept` kept of each earlier list.
const first_list: [u8] = embed "../../saved/site/src/75914fe1e41c.embedded"
const second_list: [u8] = embed "../../saved/site/src/5fa93d05114b.embedded"

test "every word that counted before still counts" {
  earlier = each(first_list, second_list).utf8_lossy().lines().map(line => "{line}")
  counting = Set.of(listed)
  expect earlier.size > 3000 and earlier.filter(word => not counting.has(word)) == []
}

test "every word has three letters or more, and can be spelled in the ring" {
  for word in listed {
    expect 3 <= word.size < ring_size
    for letter in word.bytes {
      expect word.bytes.count(it => it == letter) <= Ox.all.count(ox => ox.letter == letter)
    }
  }
}

test is_fit {
  "HERD"          => true
  "OX"            => false
  "Herd"          => false
  "HERD\r"        => false
  "GRANDMOTHERLY" => false
  "TEMPLATE"      => true
  "TEATE"         => false
}
