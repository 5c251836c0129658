// The wording that the page, the server's refusals and the mail have in common.
import time { Date, Hour }

pub const weekdays: [Str; 7] = ["Mon", "Tue", "Wed", "Thu", "Fri", "Sat", "Sun"]

pub fn month(date: Date) -> Text { time.month_names[date.month - 1].first_bytes(3) }

// Gives "Sat, Mar 6". The weekday is always there, since it decides what a day is worth.
pub fn day(date: Date) -> Text { "{weekdays[date.weekday() - 1]}, {month(date)} {date.day}" }

pub fn days(first: Date, last: Date) -> Text {
  if first == last { day(first) } else { "{day(first)} – {day(last)}" }
}

pub fn hour(of_day: Hour) -> Text {
  if of_day == 0 { "midnight" } else { "{of_day}:00" }
}

pub fn how_soon(date: Date, today: Date) -> Text {
  match time.days_between(today, date) {
    0 => "today"
    1 => "tomorrow"
    count => "in {count} days"
  }
}

pub fn points(count: Int) -> Text { count.with_noun("point", "points") }

pub fn signed(balance: Int) -> Text {
  if balance > 0 { "+{balance}" } else if balance < 0 { "−{balance.abs()}" } else { "0" }
}

// Follows a name, as in "Ann owes 2".
pub fn standing(balance: Int) -> Text {
  if balance > 0 {
    "is owed {balance}"
  } else if balance < 0 {
    "owes {balance.abs()}"
  } else {
    "is even"
  }
}
