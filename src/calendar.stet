// Service calendars: the days on which a trip runs.
import ./days { Day, Weekday }

// Runs on these weekdays, from `first` to `last` inclusive.
pub data Weekly { weekdays: [Bool; 7], first: Day, last: Day }

pub type Exception = added | removed

// A service may have no weekly pattern, and list every one of its days as an exception.
pub data Service { weekly: Weekly? = none, exceptions: Map<Day, Exception> = Map() }

pub fn Service.runs_on(self, day: Day) -> Bool {
  // A dated exception decides, whatever the weekly pattern says.
  claim if @exceptions.get(day) == :added { result }
  claim if @exceptions.get(day) == :removed { not result }

  // On any other day, the weekly pattern does.
  claim if not @exceptions.has(day) {
    result
      == (@weekly is some(weekly)
        and weekly.first <= day <= weekly.last
        and weekly.weekdays[days.weekday(day)])
  }

  match @exceptions.get(day) {
    some(exception) => exception is :added
    none => @usually_runs_on(day)
  }
}

fn Service.usually_runs_on(self, day: Day) -> Bool {
  weekly = @weekly else return false
  weekly.first <= day <= weekly.last and weekly.weekdays[days.weekday(day)]
}

// Whether an exception makes this day differ from the weekly pattern, as on a holiday. Some feeds
// give an empty pattern and list every date, and none of those is unusual.
pub fn Service.is_unusual_on(self, day: Day) -> Bool {
  weekly = @weekly else return false
  weekly.weekdays.has(true) and @runs_on(day) != @usually_runs_on(day)
}

// A service that only has removed days has probably lost its weekly pattern. One that has an added
// day may be meant to have none.
pub fn Service.has_calendar(self) -> Bool {
  @weekly is not none or @exceptions.values().has(:added)
}

// The days from `first` to `last` inclusive.
pub data Span { first: Day, last: Day }

pub fn Span.has(self, day: Day) -> Bool { @first <= day <= @last }

// The shortest span that has the days of both.
pub fn joined(a: Span?, b: Span?) -> Span? {
  ours = a else return b
  theirs = b else return a
  Span { first: min(ours.first, theirs.first), last: max(ours.last, theirs.last) }
}

// Returns a span outside which none of these services runs, or none if they name no days at all.
pub fn span_of(services: [Service]) -> Span? {
  claim every service in services {
    every day: Day {
      if service.runs_on(day) { result is some(span) and span.has(day) }
    }
  }

  named = services.flat_map(service => service.named_days())
  Span { first: try named.min(), last: try named.max() }
}

// The ends of the weekly pattern, and the days that are added.
fn Service.named_days(self) -> List<Day> {
  claim every day: Day {
    if @runs_on(day) {
      result.any(named => named <= day) and result.any(named => named >= day)
    }
  }

  var named = @exceptions.keys().filter(day => @exceptions.get(day) == :added)
  if @weekly is some(weekly) { named.extend([weekly.first, weekly.last]) }
  named
}
