// timetables FOLDER
//
// Shows what runs on a chosen date, from line to stop to departure.
import cli
import io
import screen_io { ScreenIo }
import system
import terminal
import time
import zone
import extra/term_ui as ui
import ./app { App }
import ./days { Day }
import ./gtfs
import ./view

// Shows a transit network's timetables, stop by stop.
data Options {
  feed: cli.File,    // a folder of unpacked GTFS files
  date: time.Date?,  // start on this date, as in 2027-01-09, instead of today
}

Options is cli.Cli { feed as "FOLDER", date as "--date DATE" }

// How long the program has to finish after a signal such as SIGTERM.
const time_to_stop = 5s

fn today(local: zone.Zone) -> Day { local.to_local(Clock.now()).date.day_number() }

// Takes over the terminal, runs the view until it ends, and then puts the terminal back.
fn run_on_screen(edit app: App, local: zone.Zone) -> ui.Ending {
  (ending, received) = terminal.full_screen(time_to_stop, screen => with ScreenIo = screen.io() {
    ui.run(edit app, (edit draft, edit provider) => with ui.View = edit provider {
      view.show(edit draft, today(local))
    })
  })

  // If a signal stopped the program, it exits by that signal once main has returned.
  if received is some(signal) { Signals.exit_with_signal(signal) }
  ending
}

fn main() -> u8 {
  options = cli.read<Options>("timetables") catch e { return cli.report(e) }
  local = zone.local(system.time_zone()) catch e { return io.report(2, "timetables: {e}") }
  network = gtfs.load(options.feed.path()) catch e {
    return io.report(1, "timetables: can't load the feed: {e}")
  }

  var app = App.new(network, options.date.map(date => date.day_number()) else today(local))
  ending = run_on_screen(edit app, local) catch e {
    return io.report(1, "timetables: can't use the terminal: {e}")
  }

  match ending {
    :quit => 0
    :interrupted => 130  // as a shell reports Ctrl-C
  }
}
