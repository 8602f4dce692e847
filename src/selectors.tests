fn select(word: Str) -> List<Size> {
  test_names: List<Text> = ["1", "2", "10", "big", "big-1", "big-2", "bigger-1", "big/1", "예제/1"]
  Catalog.new(test_names).select(word)
}

test select {
  "02"         => [1]
  "input2.txt" => [1]
  "BIG"        => [3]
  "01..02"     => [0, 1]
  "big_1..2"   => [4, 5]
  "big_*"      => [4, 5]
  "big/*"      => [7]
  "예제/*"     => [8]
  "*"          => [0, 1, 2, 3, 4, 5, 6, 7, 8]
}

test "a word that finds nothing, or has a gap, is refused" {
  expect select("3") fails Refusal.of("there's no test 3")
  expect select("1..10") fails Refusal.of("there's no test 3")
  expect select("1..18446744073709551615") fails Refusal.of("there's no test 3")
  expect select("small/*") fails Refusal.of("no test matches small/*")
  expect select("0*") fails Refusal.of("the * in 0* has to follow /, _, - or .")
  expect select(each("2..1", "..2", "1..", "1..x", "1..99999999999999999999")) fails Refusal { .. }
}

test "only a lone * means every test" {
  expect select(each("_*", "/*", "./*", ".*", "**")) fails Refusal { .. }
}
