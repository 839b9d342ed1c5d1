// The hurry as the player sees it, on the screen and on the clock. app.tests has its beats.
import ./app { App }
import ./bench { alarm }
import ./game { Game, backspace, down, right, tick, up }
import ./hands { Cause }
import ./hazards { Hazard }
import ./orders { Order }
import ./outline { mm }

// Returns how many ticks pass in the next quarter of a second.
fn Game.pace(edit self) -> Int {
  before = @app.clock
  _ = @hold("", 5)
  @app.clock - before
}

// Lets time pass until the piece is this many millimetres long, and returns how long that took.
fn Game.wait_for_length(edit self, length: Int) -> Duration {
  var waited = 0s
  while @app.bench.glass.length() < length * mm {
    expect waited < 30s
    _ = @hold("", 1)
    waited += tick
  }

  waited
}

fn Game.degrees_at_tool(edit self) -> Int {
  reading = @screen().cut_text(" mm: ").1 else panic("there's no readout")
  reading.cut_text("°").0.to_int() else panic("there's no temperature")
}

fn flask_in_the_furnace() -> Game {
  var game = Game.new((80, 20))
  _ = game.press(down)
  _ = game.wait_for_length(140)
  _ = game.press(up) + game.hold(right, 17)
  expect game.press("f").contains("Tool 96 mm")
  game
}

test "h on a fresh lump shows the hurry, but doesn't start time" {
  var game = Game.new((80, 20))
  expect not game.screen().contains("Hurrying")
  expect game.press("h").contains("Hurrying") and game.screen().contains("The glass will wait")
  expect game.hold("", 100).contains("1050° soft") and game.app.bench == App {}.bench
  _ = game.press("q")
  expect game.session.has_quit()
}

test "a stretch of nearly nine seconds takes two to two and a half in a hurry" {
  (keys, least, most) = each(("h", 2s, 2.5s), ("", 8.5s, 9s))
  var game = Game.new((80, 20))
  _ = game.press(keys + down)
  expect least <= game.wait_for_length(140) <= most
}

test "a flask is heated in a second and a quarter, and then blown at the usual speed" {
  var game = flask_in_the_furnace(), patient = flask_in_the_furnace()
  _ = game.press("h") + patient.hold("", 25)
  expect game.hold("", 25).contains("Pipe in the furnace")
  expect (game.degrees_at_tool() - 980).abs() <= 10
    and (patient.degrees_at_tool() - 860).abs() <= 10
  _ = patient.hold("", 75) + patient.press(" ")
  expect not game.press(" ").contains("Hurry")

  // The bulb should be 68 mm wide. Letting go a moment later would earn a crown or two more.
  var blown = 0s
  while 2 * game.app.bench.glass.outline().widest() < 68 * mm {
    expect blown < 6.5s
    _ = game.hold(" ", 1) + patient.hold(" ", 1)
    blown += tick
  }

  expect blown >= 6s and game.app.bench == patient.app.bench
  expect game.press("\r").contains("Paid 36 of 40") and patient.press("\r") == game.screen()
}

test "the hurry outlasts the tool, the jets and the furnace, and ends at h or a pinch" {
  var game = Game.new((80, 20))
  expect game.press("h" + right + "tcFF").contains("Hurrying") and game.pace() == 20
  expect not game.press("h").contains("Hurry") and game.pace() == 5
  expect game.press("h").contains("Hurrying")
  expect not game.press("p").contains("Hurry") and game.pace() == 5
}

test "h leaves the furnace, the torch and the air as they are" {
  var game = Game.new((80, 20))
  _ = game.press(each("f", "F", "t", "c"))
  before = copy game.app.bench
  expect game.press("h").contains("Hurrying") and game.app.bench == before
  expect not game.press("h").contains("Hurry") and game.app.bench == before
}

test "the hurry waits behind the help and the question about quitting, where h does nothing" {
  var game = Game.new((80, 20))
  _ = game.press("Fh")
  _ = game.hold("", 2)
  before = copy game.app.bench
  _ = game.press("?h")
  expect game.hold("", 100).contains("? back")
  expect game.press("?").contains("Hurrying") and game.app.bench == before
  _ = game.press("q")
  expect game.hold("", 5).contains("lose this piece?")
  expect not game.press("h").contains("lose this piece?") and game.app.bench == before
  expect game.screen().contains("Hurrying") and game.pace() == 20
}

test "a hurry waits while the window is too small" {
  var game = Game.new((80, 20))
  _ = game.press("Fh")
  game.session.resize((79, 20))
  expect game.screen().contains("Paused") and game.pace() == 0
  game.session.resize((80, 20))
  expect game.screen().contains("Hurrying") and game.pace() == 20
}

test "a fresh lump begins unhurried, however it comes" {
  var game = Game.new((80, 20))
  screen = game.press(each("Fh" + backspace, "Fh\rr", "Fh\rn", "F\rhr", "hn"))
  expect screen.contains("The glass will wait") and not screen.contains("Hurry")
  expect game.hold("", 5).contains("1050° soft") and game.app.bench == App {}.bench
  _ = game.press("F")
  expect game.pace() == 5
}

test "h does nothing at a verdict, on the shelf or once the piece is broken" {
  var game = Game.new((80, 20))
  is_broken = each(false, true)
  if is_broken { game.lose_piece(:spun_thin) }
  game.app.is_hurrying = each(false, true)
  screen = game.press(if is_broken { "" } else { each("F\r", "s") })
  was_hurrying = game.app.is_hurrying
  expect game.press("h") == screen and game.app.is_hurrying == was_hurrying
  expect not screen.contains("Hurry")
}

test "a piece that's hurried into danger gets its whole warning, on the clock" {
  var game = Game.new((80, 20)), patient = Game.new((80, 20))
  (hazard, keys) = each((Hazard.chill, "c"), (Hazard.slump, "aa"), (Hazard.tear, down))
  if hazard is not :chill {
    (game.app.bench, patient.app.bench) = (hands.stretched_and_hot(), hands.stretched_and_hot())
  }

  _ = game.press("h" + keys) + patient.press(keys)
  expect game.wait_for(alarm(hazard)) < patient.wait_for(alarm(hazard))
  expect game.screen().contains("Hurry held") and game.app.bench == patient.app.bench
  lasted = game.wait_for(hazard.obituary)
  expect lasted >= 2s and lasted == patient.wait_for(hazard.obituary)
}

test "in a hurry, a warning's keys still save the piece a second and a half late" {
  cause = each(Cause.all.filter(each_cause => each_cause.held is none))
  var game = Game.new((80, 20))
  game.app.bench = hands.warned_of(cause)
  _ = game.press("h")
  keys = hands.keys_named(game.warning(cause.hazard))
  _ = game.hold("", 30)
  for key in keys { game.session.send_event(:key(key, :plain)) }
  _ = game.wait_for("Hurrying")
  expect game.pace() == 20 and game.app.bench.loss is none
}

test "in a hurry, a t that comes a second and a half after its warning's F lights nothing" {
  var game = Game.new((80, 20))
  game.app.bench = hands.cold_and_melting(each(355, 360, 365))
  _ = game.press("hF")
  _ = game.hold("", 30)
  expect game.press("t").contains("Pipe in the furnace") and game.app.bench.jet is none
}

test "the hurry fits beside every order's request, even while it's held" {
  var game = Game.new((80, 20))
  game.app.begin(each(Order.all))
  (keys, readout) = each(("h", " Hurrying"), (" h", " Hurry held"))
  screen = game.press(keys)
  expect screen.contains(readout) and screen.contains("“{game.app.order.design().request}”")
  expect not screen.contains("…")
}
