import ./testing/letters { herd_of, spell }

test "a swap trades two oxen and moves nobody else" {
  var herd = herd_of("STAREDGHMPLN AEEIOT")
  herd.swap(Swap { first: 0, second: 11 })
  expect spell(herd) == "NTAREDGHMPLS AEEIOT"
}

test "the ox that has rested longest takes a tired one's place" {
  var herd = herd_of("STAREDGHMPLN OEEIAT")
  herd.relieve(3)
  expect spell(herd) == "STAOEDGHMPLN EEIATR"
}

test "a herd can't be made with an ox twice, or without one" {
  var oxen: List<Ox> = Ox.all
  expect Herd.of(oxen) is not none
  oxen[0] = oxen[1]
  expect Herd.of(oxen) is none
  expect Herd.of(oxen[1..]) is none
}
