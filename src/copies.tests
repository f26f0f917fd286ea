test "a copy has the text of an earlier line, apart from final blanks" {
  copies = Copies(exclusions.parse("a\nb \na \t\r\nb\n a\n\u{feff}a\na/\na"))
  expect copies.originals == [0, 1, 0, 1, 4, 5, 6, 0]
  expect copies.groups() == [[0, 2, 7], [1, 3], [], [], [4], [5], [6], []]
}
