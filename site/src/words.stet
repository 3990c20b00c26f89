// Phrases that several screens use.
import ../../share/airport_time { span_text }

pub fn ordinal(number: Int) -> Text {
  if 11 <= number % 100 <= 13 { return "{number}th" }
  match number % 10 {
    1 => "{number}st"
    2 => "{number}nd"
    3 => "{number}rd"
    else => "{number}th"
  }
}

expect [1, 2, 3, 4, 11, 13, 22].map(ordinal) == ["1st", "2nd", "3rd", "4th", "11th", "13th", "22nd"]

pub fn spare_text(spare: Int) -> Text {
  if spare < 0 { "{span_text(spare)} short" } else { "{span_text(spare)} to spare" }
}

// For a promise that's so overdue that no past flight is left to compare.
pub fn all_left_text(flights: Int) -> Text {
  if flights == 1 { return "The 1 flight like it had left by this point" }
  "The {flights} flights like it had all left by this point"
}
