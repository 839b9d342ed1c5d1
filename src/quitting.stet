// Leaving by `q`, and the question that comes first if that would lose a piece.
import extra/term_ui as ui
import ./app { App }
import ./ink

// What quitting would lose. `sold` counts the pieces that aren't in the shelf's file yet.
type Stake = nothing | piece_in_progress | sold(count: Size, has_piece_in_progress: Bool)

fn at_stake(app: App) -> Stake {
  if not app.unsaved.is_empty() { return :sold(app.unsaved.size, app.is_working()) }
  if app.is_working() { :piece_in_progress } else { :nothing }
}

pub fn quit_or_ask(edit app: App) {
  if at_stake(app) is :nothing { ui.quit() } else { app.is_asked_to_quit = true }
}

// The key that answers goes no further, so it can't work the glass.
pub fn show_question(edit app: App) {
  ui.intercept_keys(event => match event {
    :key(:char('c' | 'z' | 'l'), :ctrl) => false
    else => {
      if event is :key(:char('y'), :plain) { ui.quit() } else { app.is_asked_to_quit = false }
      true
    }
  })

  stake = at_stake(app)
  ui.dialog("quit", question(stake), width: :fixed(40), () => {
    if stake is :sold(_, true) { ui.text("The piece in progress would go too.") }
    ink.line(ink.keys([("y", "quit"), ("Any other key", "go back")]))
  })
}

fn question(stake: Stake) -> Text {
  match stake {
    :sold(count, _) => "Quit, and lose {count.with_noun("sold piece")}?"
    :piece_in_progress => "Quit, and lose this piece?"
    // Saving goes on behind the question, so there may be nothing left to lose.
    :nothing => "Everything is saved now. Quit?"
  }
}
