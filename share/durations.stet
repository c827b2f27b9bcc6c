// As in "3 h 45 min". It never rounds, and never turns hours into days.
pub fn text(minutes: Int) -> Text {
  match (minutes / 60, minutes % 60) {
    (hours, 0) => "{hours} h"
    (0, rest) => "{rest} min"
    (hours, rest) => "{hours} h {rest} min"
  }
}

// As in "3h45", for where there's little room.
pub fn short_text(minutes: Int) -> Text {
  if minutes % 60 == 0 { "{minutes / 60}h" } else { "{minutes / 60}h{(minutes % 60).zero_pad(2)}" }
}

expect [0, 65].map(short_text) == ["0h", "1h05"]
expect [0, 45, 60, 1_505].map(text) == ["0 h", "45 min", "1 h", "25 h 5 min"]
