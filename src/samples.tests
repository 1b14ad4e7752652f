// Helpers that the tests of several modules share.
import time { Date }

// Few days and small amounts, so that generated values often overlap.
pub type SmallDay = Int where 1 <= it <= 5
pub type SmallAmount = Int where 0 <= it <= 12

// Returns a day of March 2027, the month in which a scenario begins.
pub fn march(day: Int) -> Date { Date.of(2027, 3, day) else panic("March has no such day") }
