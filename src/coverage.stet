// Where the feed can't answer, so that a page could look complete when it isn't.
import ./days { Day }
import ./network { LineId, Network }

// Whether a trip of this line that has no fixed times runs on this day, by its own calendar.
pub fn runs_untimed(network: Network, line: LineId, day: Day) -> Bool {
  network.untimed_trips.any(
    trip => trip.line == line and network.services[trip.service].runs_on(day)
  )
}
