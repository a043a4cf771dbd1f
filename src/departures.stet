// What really runs at a stop on a chosen date.
import ./clock { Time, whole_day }
import ./days { Day }
import ./network { Direction, Network, TripId }

// One trip's halt at a stop. `position` says which of the trip's visits it is, and `time` is
// counted from the start of the trip's service day.
pub data Call { variant: Size, trip: TripId, position: Size, time: Time, can_board: Bool }

// Returns the calls on this row of the merged stop order, whichever days they run on.
pub fn calls_at(network: Network, direction: Direction, row: Size) -> List<Call> {
  var calls = List<Call>()
  for variant, each in direction.variants {
    position = each.rows.find(row) else continue
    calls.append(each.trips.map(trip => call_of(network, variant, trip, position)))
  }

  calls
}

fn call_of(network: Network, variant: Size, trip: TripId, position: Size) -> Call {
  visit = network.patterns[network.trips[trip].pattern][position]
  time = network.trips[trip].start + visit.time()
  Call { variant, trip, position, time, can_board: visit.pickup is not :closed }
}

// Sorts out the calls that a date shows, by their service day. The first list has the date's own
// service, to the end of the night. The next has what's left of the day before's at midnight, and
// so on back, for trips that last for days.
pub fn on_day(network: Network, calls: [Call], day: Day) -> List<List<Call>> {
  // No service day that reaches this date is left out.
  claim every call in calls { call.time < result.size * whole_day }

  // Each has exactly the calls that its own calendar runs and that aren't over before this date.
  claim every days_back, found in result {
    is_permutation(found, calls.filter(call => {
      call.time >= days_back * whole_day
        and Day.of(day - days_back) is some(service_day)
        and network.services[network.trips[call.trip].service].runs_on(service_day)
    }))
  }

  claim every found in result {
    every at in 1..found.size { found[at - 1].time <= found[at].time }
  }

  latest = calls.map(call => call.time).max() else 0
  List.filled_by(latest / whole_day + 1, days_back => {
    calls
      .filter(
        call => call.time >= days_back * whole_day and is_running(network, call, day - days_back)
      )
      .sorted_by(call => call.time)
  })
}

fn is_running(network: Network, call: Call, service_day: Int) -> Bool {
  Day.of(service_day) is some(day) and network.runs_on(call.trip, day)
}

// The call's time, counted from the start of a date that's this long after its service day.
pub fn Call.time_after(self, days_back: Size) -> Time { @time - days_back * whole_day }
