// As in "3 h 45 min". It never rounds, and never turns hours into days.
pub fn text(minutes: Int) -> Text {
  match (minutes / 60, minutes % 60) {
    (hours, 0) => "{hours} h"
    (0, rest) => "{rest} min"
    (hours, rest) => "{hours} h {rest} min"
  }
}

expect [0, 45, 60, 1_505].map(text) == ["0 h", "45 min", "1 h", "25 h 5 min"]
