// Phrases that several screens use.

pub fn ago(days: Size) -> Text {
  match days {
    0 => "today"
    1 => "yesterday"
    2..=20 => "{days} days ago"
    21..=729 => "{days / 7} weeks ago"
    else => "{days / 365} years ago"
  }
}

expect [0, 1, 20, 21, 90, 800].map(ago)
  == ["today", "yesterday", "20 days ago", "3 weeks ago", "12 weeks ago", "2 years ago"]
