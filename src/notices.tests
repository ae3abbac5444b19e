test "a notice is its file's text, with a line feed at its end" {
  expect Notice.of("n", each("// a", "// a\n", "\u{feff}// a")).text == "// a\n"
  expect Notice.of("n", each(" a\n\r", " a\n\r\n")).text == " a\n\r\n"
  expect Notice.of("n", "\n").text == "\n"
}

expect Notice.of("n", each("", "\u{feff}")) fails Flaw.empty
expect Notice.of("n", ['a', each(0, 0xe9)]) fails Flaw.not_text

test "a notice goes after a byte-order mark and a #! line, unless it's there already" {
  (before, after) = each(
    ("", "N\n"),
    ("a", "N\na"),
    ("N\na", "N\na"),
    ("N", "N\nN"),
    ("N\r\n", "N\nN\r\n"),
    ("a\nN\n", "N\na\nN\n"),
    (" #!sh\n", "N\n #!sh\n"),
    ("\n#!sh\n", "N\n\n#!sh\n"),
    ("#!", "#!\nN\n"),
    ("#!sh\n#!a", "#!sh\nN\n#!a"),
    ("#!sh\r\na", "#!sh\r\nN\na"),
    ("#!sh\ra\n", "#!sh\rN\na\n"),
    ("#!sh\nN\na", "#!sh\nN\na"),
  )
  mark = each("", "\u{feff}")
  var bytes = concat([mark, before])
  added = Notice.of("n", "N").add_to(edit bytes)
  expect bytes == concat([mark, after])
  expect (added is none) == (before == after)
}
