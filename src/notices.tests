test "a notice is its file's text, with a line feed at its end" {
  expect Notice.of("n", each("// a", "// a\n", "\u{feff}// a")).text == "// a\n"
  expect Notice.of("n", each(" a\n\r", " a\n\r\n")).text == " a\n\r\n"
  expect Notice.of("n", "\n").text == "\n"
}

expect Notice.of("n", each("", "\u{feff}")) fails Flaw.empty
expect Notice.of("n", ['a', each(0, 0xe9)]) fails Flaw.not_text
