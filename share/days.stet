// Facts about days, for both the server and the page.
import time { Date }

pub const max_days_ahead = 365

// This is for days near today, which are far from the ends of the calendar.
pub fn plus(day: Date, count: Int) -> Date {
  day.plus_days(count) else panic("that's outside the years 0 to 9999")
}

pub fn last_plannable(today: Date) -> Date { plus(today, max_days_ahead) }
