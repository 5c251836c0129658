// The wording that the page, the server's refusals and the mail have in common.
import time { Date }

pub const weekdays: [Str; 7] = ["Mon", "Tue", "Wed", "Thu", "Fri", "Sat", "Sun"]

// Gives "Sat, Mar 6". The weekday is always there, since it decides what a day is worth.
pub fn day(date: Date) -> Text {
  month = time.month_names[date.month - 1].first_bytes(3)
  "{weekdays[date.weekday() - 1]}, {month} {date.day}"
}
