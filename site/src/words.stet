// Phrases that several screens use.

// Names a place in a ranking, which counts from 0.
pub fn ordinal(place: Int) -> Text {
  number = place + 1
  suffix = match number % 10 {
    _ if 11 <= number % 100 <= 13 => "th"
    1 => "st"
    2 => "nd"
    3 => "rd"
    else => "th"
  }

  "{number}{suffix}"
}

expect [0, 1, 2, 3, 10, 12, 20, 22].map(ordinal)
  == ["1st", "2nd", "3rd", "4th", "11th", "13th", "21st", "23rd"]

pub fn backers(count: Int) -> Text { count.with_noun("backer", "backers") }

pub fn spares(count: Int) -> Text { count.with_noun("spare", "spares") }
