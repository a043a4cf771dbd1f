// What the tests of several modules share.
import ./days { Day }

// A day in 2027, which began on a Friday.
pub fn on(day: Int, month: Int) -> Day { days.of(2027, month, day) else panic("that's a date") }
