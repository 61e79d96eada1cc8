test "UTF-8 is read as it is, and a mistake in it is on the line of the first bad byte" {
  good = "\u{feff}id\r\nMusée\r\n"
  expect decode("a.csv", good) == good

  (contents, line) = each(
    (concat([[u8(0xff), 0xfe], "i\0d\0\n\0"]), 1),  // UTF-16
    (concat([good, [u8(0xe9)], "\n", [u8(0xe9)]]), 3),
    (concat([good, "\n", [u8(0xc3)]]), 4),  // cut off in the middle of a letter
  )
  told = decode("a.csv", contents) catch e { "{e}" }
  expect told.starts_with("a.csv: line {line}: ")
}
