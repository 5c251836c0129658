// Facts about days, for both the server and the page.
import time { Date, Hour }

pub const max_days_ahead = 365
pub const round_days_ahead = 14
pub const latest_handover = 12

// The hour at which each day on call begins, in the team's zone.
pub type Handover = Int
  where 0 <= it <= latest_handover, "Choose a whole hour from midnight to noon."

pub fn round_hour(handover: Handover) -> Hour { max(8, handover) }

// This is for days near today, which are far from the ends of the calendar.
pub fn plus(day: Date, count: Int) -> Date {
  day.plus_days(count) else panic("that's outside the years 0 to 9999")
}

// Whether it's one of the days that can be posted and taken. Claims use this in place of the
// constant, so that they'd notice if that changed.
pub spec fn is_in_coming_year(day: Date, today: Date) -> Bool {
  0 <= time.days_between(today, day) <= 365
}

pub fn last_plannable(today: Date) -> Date {
  claim time.days_between(today, result) == 365

  plus(today, max_days_ahead)
}

// The days that a morning round goes through.
pub fn of_round(today: Date) -> List<Date> {
  claim every day: Date {
    result.has(day) == (0 <= time.days_between(today, day) <= 14)
  }

  claim result.size == 15 and every i, day in result { time.days_between(today, day) == i }

  today.through(plus(today, round_days_ahead))
}

pub fn today_and_tomorrow(today: Date) -> List<Date> {
  claim every day: Date { result.has(day) == (0 <= time.days_between(today, day) <= 1) }

  [today, plus(today, 1)]
}

pub fn is_today_or_tomorrow(day: Date, today: Date) -> Bool {
  time.days_between(today, day) is 0 | 1
}

pub fn is_weekend(day: Date) -> Bool { day.weekday() >= 6 }

// What it's worth to cover this day.
pub fn points(day: Date) -> Int {
  // Day 0 is January 1, 1970, a Thursday. So days 2 and 3 of every seven are the weekend.
  claim result == if day.day_number().floor_mod(7) is 2 | 3 { 2 } else { 1 }

  if is_weekend(day) { 2 } else { 1 }
}
