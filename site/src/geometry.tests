test "ribbons that share a join get different lanes, even across the top" {
  words = [("ASH", 10), ("SHE", 11), ("AGED", 2), ("DIM", 5)]
  laid = ribbons(words.map(((word, start)) => Reading { word, start }))
  expect laid.map(it => "{it.reading.word} {it.lane}") == ["AGED 0", "ASH 0", "SHE 1", "DIM 0"]
}

expect arc(1.0, 2.0, 100.0) == "M50.0 -86.6 A100 100 0 0 1 86.6 -50.0"
expect arc(8.0, 1.0, 100.0) == "M-86.6 50.0 A100 100 0 1 0 50.0 -86.6"
