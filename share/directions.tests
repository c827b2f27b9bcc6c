// test/request_in_chromium.py checks how the results are drawn.

test "a letter is isolated just if its script is written from right to left" {
  for code in 0..=0xffff {
    character = Char.of(u32(code)) else continue
    if not unicode.is_letter(character) or unicode.script(character) is :common { continue }
    is_right_to_left = unicode.script(character) is :hebrew | :arabic | :syriac | :thaana | :nko
      | :samaritan | :mandaic
    expect (isolate("a{character}") != "a{character}") == is_right_to_left
  }
}

test "names with no right-to-left letters or direction marks are left as they are" {
  names = ["Zoë O'Neil", "3 West", "Кухня", "李", "Ward ٣", "Ward ۳", "a\u{200d}b", "🙂 (x)"]
  expect pair("Ann ٣", "Épicerie ٤") == "Ann ٣, Épicerie ٤"
  for name in names {
    expect pair(name, "Kitchen") == "{name}, Kitchen" and pair("Ann", name) == "Ann, {name}"
  }
}

test "a name's own isolates can't end the one around it, or keep it open" {
  expect isolate("a\u{2069}\u{202e}") == "\u{2068}a\u{2068}\u{2069}\u{202e}\u{2069}"
  expect isolate("\u{2067}\u{2066}a\u{2069}") == "\u{2068}\u{2067}\u{2066}a\u{2069}\u{2069}\u{2069}"
}
