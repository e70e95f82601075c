// A count of days, in words.

pub fn days(count: Int) -> Text { count.with_noun("day", "days") }

pub fn days_ago(count: Int) -> Text {
  match count {
    0 => "today"
    1 => "yesterday"
    else => "{count} days ago"
  }
}
