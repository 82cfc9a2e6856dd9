test "it finds what a search of one item after another would" (items: List<u8>) {
  expected = items.find_where(item => item > 100).map(at => (Size(at), items[at]))
  expect first_found(items, each(1, 3, 8), item => if item > 100 { some(item) } else { none })
    == expected
}
