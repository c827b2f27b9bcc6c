import unicode

test "just the controls and the separators of lines and paragraphs are refused and replaced" {
  for code in 0..=0xffff {
    character = Char.of(u32(code)) else continue
    text: Text = "a{character}b"
    is_refused = unicode.category(character) is :control | :line_separator | :paragraph_separator
    expect is_one_line(text) != is_refused
    expect flatten(text) == if is_refused { "a b" } else { text[..] }
  }
}

test "an older name keeps its length, so it still fits its limit" (text: Text) {
  expect flatten(text).char_count() == text.char_count()
}
