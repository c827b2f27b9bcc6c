// Keeps a name that's written from right to left from reordering the rest of its line. This is
// done with Unicode's isolates, which are invisible, and go with the text when it's copied.
import unicode

const isolate_start = '\u{2068}'  // What follows takes the direction of its first letter.
const isolate_end = '\u{2069}'

// Text with no right-to-left letters or direction marks is returned as it is.
pub fn isolate(text: Str) -> Text {
  if text.chars.any(sets_direction) { enclose(text) } else { text }
}

// As in "Ann, Kitchen". Arabic digits aren't letters, but two such numbers change places unless a
// letter or a plain digit is between them.
pub fn pair(first: Str, second: Str) -> Text {
  could_swap = first.chars.any(is_arabic_digit) and not starts_with_word(second)
  "{if could_swap { enclose(first) } else { isolate(first) }}, {isolate(second)}"
}

// The text's own isolates mustn't end this one early or keep it open, so each gets any half that it
// lacks.
fn enclose(text: Str) -> Text {
  var inside = "", open_count = 0
  for character in text.chars {
    if character is '\u{2066}'..='\u{2068}' { open_count += 1 }
    if character == isolate_end {
      if open_count == 0 { inside.push_char(isolate_start) } else { open_count -= 1 }
    }

    inside.push_char(character)
  }

  "{isolate_start}{inside}{"{isolate_end}".repeat(open_count + 1)}"
}

table sets_direction(character: Char) -> Bool {
  // Arabic and Persian numbers, which are among the ranges below.
  '\u{660}'..='\u{66c}' or '\u{6f0}'..='\u{6f9}' => false
  // All that Unicode sets aside for right-to-left scripts.
  '\u{590}'..='\u{8ff}' or '\u{fb1d}'..='\u{fdff}' or '\u{fe70}'..='\u{fefe}' => true
  '\u{10800}'..='\u{10fff}' or '\u{1e800}'..='\u{1efff}' => true
  // The marks, embeddings, overrides and isolates.
  '\u{200e}'..='\u{200f}' or '\u{202a}'..='\u{202e}' or '\u{2066}'..='\u{2069}' => true
  else => false
}

fn is_arabic_digit(character: Char) -> Bool { character is '\u{660}'..='\u{66c}' }

fn starts_with_word(text: Str) -> Bool {
  var characters = text.chars
  characters.next() is some(first) and (unicode.is_letter(first) or first.is_digit())
}
