// What every screen shares: the heading, the way out, and the room that it needs.
import extra/term_ui as ui
import ./app { App }
import ./counter
import ./gallery
import ./help
import ./ink { plain, strong, tinted }
import ./quitting
import ./workshop

const min_columns = 80
const min_rows = 20

// This runs again after every key or timer, so change the state only inside a handler, such as
// `if ui.is_pressed(…)` or `if ui.every(…)`. `is_behind` is true while the terminal has yet to
// take an earlier frame. `save_now` saves any unsaved pieces at once, if it can.
pub fn show(edit app: App, has_shades: Bool, is_behind: Bool, save_now: fn(edit App)) {
  if ui.is_pressed(:char('q')) {
    save_now(edit app)
    quitting.quit_or_ask(edit app)
  }

  ui.with_size((columns, rows) => ui.column(height: :fill, style: ink.page, () => {
    // A warning might not fit on a smaller screen, so the glass waits.
    if columns < min_columns or rows < min_rows {
      return ui.text(
        "Paused. Make the window at least {min_columns} by {min_rows}, or press q to quit."
      )
    }

    heading(app)
    match (app.aside, app.sale) {
      (some(:shelf(selected)), _) => gallery.show(edit app, selected, has_shades)
      (some(:help), _) => help.show(edit app)
      (none, some(sale)) => counter.show(edit app, sale, has_shades)
      (none, none) => workshop.show(edit app, has_shades, is_behind)
    }
  }))

  if app.is_asked_to_quit { quitting.show_question(edit app) }
}

fn heading(app: App) {
  design = app.order.design()
  ui.row(() => {
    if app.aside is none {
      ink.line([
        strong(design.title, ink.gold),
        plain(" for {design.customer}, {design.price} crowns"),
      ])
    } else {
      ink.line([strong("The Glassblower's Bench", ink.gold)])
    }

    ui.spacer()
    ink.line([plain("Purse "), strong(app.shelf.purse().with_commas(), ink.gold), plain(" ")])
  })

  if app.save_problem is some(problem) { ink.line([tinted("Not saved yet: {problem}", ink.red)]) }
}
