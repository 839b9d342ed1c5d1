// A game for the tests of the screens. A Session runs the view with no terminal and no file.
import extra/term_ui as ui
import extra/tui { Frame }
import ./app { App }
import ./bench { alarm }
import ./camera { Camera }
import ./eyes
import ./hands { Cause }
import ./hazards { Hazard }
import ./orders { Order }
import ./picture
import ./view

pub const up = "\x1b[A"
pub const down = "\x1b[B"
pub const right = "\x1b[C"
pub const left = "\x1b[D"
pub const home = "\x1b[H"
pub const end = "\x1b[F"
pub const escape = "\x1b"
pub const backspace = "\x7f"
pub const ctrl_h = "\x08"

pub const tick = 50ms

// Unless `can_save`, sold pieces stay unsaved.
pub data Game { app: App, session: ui.Session, can_save: Bool = false }

pub fn Game.new(size: (Int, Int) = (80, 24)) -> Game {
  var game = Game { app: App {}, session: ui.Session.new(size) }
  _ = game.screen()
  game
}

pub fn Game.frame(edit self) -> Frame {
  @session.render((edit provider) => with ui.View = edit provider {
    view.show(edit @app, true, is_behind: false, (edit app) => {
      if @can_save { app.adopt_saved_shelf(copy app.shelf) }
    })
  })
}

pub fn Game.screen(edit self) -> Text { @frame().text() }

pub fn Game.press(edit self, keys: Str) -> Text {
  @session.send_keys(keys)
  @screen()
}

// Lets time pass, with these keys held down.
pub fn Game.hold(edit self, keys: Str, ticks: Int) -> Text {
  for _ in 1..ticks {
    @session.advance(tick)
    _ = @press(keys)
  }

  @session.advance(tick)
  @press(keys)
}

// Lets time pass until the screen shows this text, and returns how long that took.
pub fn Game.wait_for(edit self, text: Str, held: Str = "") -> Duration {
  var waited = 0s
  while not @press(held).contains(text) {
    expect waited < 30s
    @session.advance(tick)
    waited += tick
  }

  waited
}

pub type Choices = List<u8> where it.size <= 30

// Presses one of the keys that the screen is listening for, and lets a tick pass.
pub fn Game.press_any(edit self, choice: u8) {
  events = @session.active_events()
  @session.send_event(events[choice % events.size])
  _ = @hold("", 1)
}

// Puts a finished piece on the pipe, made by its order's method.
pub fn Game.make(edit self, order: Order) {
  @app.begin(order)
  @app.bench = hands.made_by_the_method(order)
}

// Puts a piece on the pipe that's in danger, and waits until it breaks.
pub fn Game.lose_piece(edit self, cause: Cause) {
  require cause.held is none

  @app.bench = hands.warned_of(cause)
  while @app.bench.loss is none { @app.tick() }
}

// The row of the screen that warns of this hazard.
pub fn Game.warning(edit self, hazard: Hazard) -> Text {
  @screen().lines().first_where(line => line.contains(alarm(hazard)))
    else panic("there's no warning")
}

// The column of the first row that has this text.
pub fn column_of(text: Str, screen: Str) -> Int {
  row = screen.lines().first_where(line => line.contains(text)) else panic("{text} isn't there")
  row.cut_text(text).0.char_count()
}

// The picture at the bench or at the verdict. `lit` has two pixels to a cell, by row and then
// column, and `row_below` is the screen's first row under the picture.
pub data Sight { camera: Camera, lit: List<List<Bool>>, row_below: Int }

// The heading and the customer's words are above the picture.
const rows_above = 2

// Below it are the pay, the remarks and the keys, or else the gauge, two readouts, the method and
// two rows of keys.
fn rows_below(app: App) -> Int {
  if app.sale is some(sale) { return 1 + sale.remarks.size + 1 }
  1 + 2 + app.order.design().method.lines().size + 2
}

pub fn Game.sight(edit self) -> Sight {
  frame = @frame()
  row_below = frame.rows - rows_below(@app)
  tilt = if @app.sale is none { @app.bench.tilt } else { :level }
  Sight {
    camera: Camera.new(frame.columns, row_below - rows_above, tilt),
    lit: copy eyes.lit_pixels(frame)[2 * rows_above..2 * row_below],
    row_below,
  }
}

// The column that shows the glass at this distance from the pipe.
pub fn Sight.column_at(self, x: Int) -> Int { picture.whole(@camera.spot(x, 0).x) }

// The rows of pixels that are lit in a column.
pub fn Sight.lit_in(self, column: Int) -> List<Int> {
  List.filled_by(@lit.size, row => row).filter(row => @lit[row][column])
}
