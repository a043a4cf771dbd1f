// The state of the interface, and what the clerk can do to it.
import ./days { Day }

pub type App { pub readonly day: Day }

pub fn App.new(day: Day) -> App { App { day } }

// Does nothing at either end of the calendar.
pub fn App.move_day(edit self, count: Int) {
  if Day.of(@day + count) is some(day) { @day = day }
}
