import unicode

test "each way shows a control character and a mark of direction as its row says" {
  text = "a\u{1b}b\u{200e}c"
  expect for_report(text) == "a\u{fffd}b\u{fffd}c"
  expect as_in_layout(text) == "a\u{fffd}bc"
  expect for_refusal(text) == `a\x1bb\xe2\x80\x8ec`
}

// These blocks have all of the control characters, and the marks and overrides of direction.
test "a title is cleaned just as the table of --layout cleans it" {
  block = each(0, 0x600, 0x2000)
  for code in block..block + 0x100 {
    char = Char.of(u32(code)) else panic("these are characters")
    title = "a{char}b"
    expect "{as_in_layout(title)}\n" == unicode.format_table([[title]], [])
  }
}
