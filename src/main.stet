// shoe
//
// Plays Something on Your Shoe on the terminal until the player quits.
import cli
import io
import screen_io { ScreenIo }
import settings
import terminal
import extra/term_ui as ui
import ./app { App, random_seed }
import ./record_file
import ./tour { Tour }
import ./venue { Venue }
import ./view

// Every save goes through `improve`, which limits its wait for another game.
claim never uses files except [files.read, record_file.improve]

type VenueNumber = Int where 1 <= it <= 4

// Get the toilet paper off the keynote speaker's shoe before anyone notices.
data Options {
  seed: u32?,           // practice the same keynote each time
  venue: VenueNumber?,  // practice in 1 Rehearsal, 2 Town Hall, 3 Trade Fair or 4 Flow Summit
  save: cli.File?,      // keep the tour's record in this file
}
  where save is none or (seed is none and venue is none),
    "--save is for the tour, and can't go with --seed or --venue"

Options is cli.Cli {
  seed as "--seed N", venue as "--venue V", save as "--save FILE"
}

// How long the program has to finish after a signal such as SIGTERM.
const time_to_stop = 5s

// Takes over the terminal, runs the view until it ends, and then puts the terminal back.
fn run_on_screen(edit app: App) -> ui.Ending {
  (ending, received) = terminal.full_screen(time_to_stop, screen => with ScreenIo = screen.io() {
    palette = ScreenIo.palette()
    ending = ui.run(
      edit app,
      ui.Options { uses_mouse: false, uses_alt: false },
      (edit draft, edit provider) => with ui.View = edit provider {
        view.show(edit draft, palette)
      },
    )

    // Signals are still caught here, so one can't end the program in the middle of this last save.
    if app.tour() is some(tour) { as_cleanup(() => tour.leave()) }
    ending
  })

  // If a signal stopped the program, it exits by that signal once main has returned.
  if received is some(signal) { Signals.exit_with_signal(signal) }
  ending
}

pub fn main() -> u8 {
  options = cli.read<Options>("shoe") catch e { return cli.report(e) }
  var app = if options.seed is none and options.venue is none {
    path = options.save?.path()
      else settings.path("HOME/.something-on-your-shoe.json")
      else return io.report(1, "shoe: HOME isn't set, so name a file for the record with --save")
    record = record_file.load(path) catch e {
      return io.report(1, "shoe: can't read the record in {e}")
    }

    App.choosing(Tour.new(record, path))
  } else {
    App.practice(options.seed else random_seed(), Venue.all[(options.venue else 4) - 1])
  }

  ending = run_on_screen(edit app) catch e {
    return io.report(1, "shoe: can't use the terminal: {e}")
  }

  match ending {
    :quit => 0
    :interrupted => 130  // as a shell reports Ctrl-C
  }
}
