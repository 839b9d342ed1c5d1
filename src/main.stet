// glassblower
//
// A game in which you blow glass to order.
import cli
import io
import screen_io { ScreenIo }
import system
import terminal
import extra/term_ui as ui
import ./app { App }
import ./display { Backlog, Output }
import ./storage
import ./view

// Heat, spin and inflate a bubble of glass until it matches a customer's order.
data Options is cli.Cli {}

// How long the program has to finish after a signal such as SIGTERM.
const time_to_stop = 5s

const save_delay = 50ms
const retry_delay = 5s

// Adds the unsaved pieces to the shelf's file, if there are any.
fn save_or_fail(edit app: App, home: Path) {
  if not app.unsaved.is_empty() { app.adopt_saved_shelf(storage.add(home, app.unsaved)) }
}

// During the game, a failure only goes on the screen. The file's whole path would crowd the reason
// off it.
fn save_or_note_why(edit app: App, home: Path) {
  save_or_fail(edit app, home) catch e {
    app.save_problem = match e {
      io.Error(problem) => io.Error { ..problem, path: storage.file_name }.unquoted()
      else => "{storage.file_name}: {e}"
    }
  }
}

// This runs with the view. It saves just after a sale, and keeps trying if that fails.
fn save_when_due(edit app: App, home: Path) {
  if app.unsaved.is_empty() { return }
  if ui.every("save", if app.save_problem is none { save_delay } else { retry_delay }) {
    save_or_note_why(edit app, home)
  }
}

// Takes over the terminal, runs the view until it ends, and then puts the terminal back.
fn run_on_screen(edit app: App, home: Path) -> ui.Ending {
  has_shades = terminal.palette(:output) is :ansi256 | :true_color
  options = ui.Options { uses_mouse: false }
  (ending, received) = terminal.full_screen(time_to_stop, screen => {
    with Output = Backlog.new(), ScreenIo = screen.io(), ScreenIo = display.Watched {} {
      ui.run(edit app, options, (edit draft, edit provider) => with ui.View = edit provider {
        view.show(
          edit draft,
          has_shades,
          is_behind: Output.is_behind(),
          (edit now) => save_or_note_why(edit now, home),
        )
        save_when_due(edit draft, home)
      })
    }
  })

  // If a signal stopped the program, it exits by that signal once main has returned.
  if received is some(signal) { Signals.exit_with_signal(signal) }
  ending
}

fn play(edit app: App, home: Path) -> u8 {
  ending = run_on_screen(edit app, home) catch e {
    return io.report(1, "glassblower: can't use the terminal: {e}")
  }

  match ending {
    :quit => 0
    :interrupted => 130  // as a shell reports Ctrl-C
  }
}

pub fn main() -> u8 {
  _ = cli.read<Options>("glassblower") catch e { return cli.report(e) }
  home = storage.folder() catch e { return io.report(2, "glassblower: {e}") }

  // Playing on with an empty shelf would make pieces that could never be saved.
  saved = storage.load(home) catch e {
    return io.report(
      1,
      "glassblower: can't read the shelf in {storage.file_in(home).display()}: {e}",
    )
  }

  var app = App.new(saved)
  exit_code = play(edit app, home)
  save_or_fail(edit app, home) catch e {
    path = system.unquoted_line(storage.file_in(home).display())
    return io.report(
      1,
      "glassblower: couldn't save {app.unsaved.size} of your pieces in {path}: {e}",
    )
  }

  exit_code
}
