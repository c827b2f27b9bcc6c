// Text that can't break the line that it's written in, such as a line of the employer's request.

pub type Line = Text where is_one_line(it), "Leave out line breaks and other control characters."

pub fn is_one_line(text: Str) -> Bool {
  for character in text.chars {
    if is_control(character) { return false }
  }

  true
}

// Puts a space in place of each control character, which an older name or place may have.
pub fn flatten(text: Str) -> Line {
  claim result.char_count() == text.char_count()

  var line = ""
  for character in text.chars {
    line.push_char(if is_control(character) { ' ' } else { character })
  }

  line
}

// The last two are Unicode's line and paragraph separators.
fn is_control(character: Char) -> Bool {
  character is '\u{0}'..='\u{1f}' | '\u{7f}'..='\u{9f}' | '\u{2028}' | '\u{2029}'
}
