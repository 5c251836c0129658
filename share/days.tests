// Scenes start on Monday, March 1, 2027. So the 6th and the 7th are the first weekend.
pub fn march(day: Int) -> Date { plus(Date { year: 2027, month: 3, day: 1 }, day - 1) }
