// The verdict's screen: the pay, and the remarks on the picture.
import ./bench { alarm }
import ./game { Game, backspace, column_of, escape }
import ./hands
import ./orders { Order }

test "cracking a piece off gets it paid for, and then the next customer comes" {
  var game = Game.new()
  game.make(:flask)
  expect game.press("\r\r\r").contains("Paid 36 of 40 crowns   Outline 92%   Walls 100%")
  expect game.press("n").contains("Net float") and game.app.bench == App {}.bench
}

test "the customer's words follow the share of the price that's paid" {
  (made, paid, words) = each(
    (none, "Paid 0 of 40", "“That is not what I ordered. Keep it.”"),
    (some(Order.flask), "Paid 36 of 40", "“Oh, that's lovely work.”"),
    (some(Order.vial), "Paid 30 of 30", "“Flawless. I shall tell everyone.”"),
  )

  var game = Game.new()
  if made is some(order) { game.make(order) } else { _ = game.press(" ") }
  screen = game.press("\r")
  expect screen.contains(paid) and screen.contains(words)
}

test "at the verdict, Esc, ? and Backspace change nothing" {
  var game = Game.new()
  at_verdict = game.press(" \r")
  expect at_verdict.contains("Paid") and game.press(each(escape, "?", backspace)) == at_verdict
}

test "a sold piece no longer cools or cracks" {
  var game = Game.new()
  game.make(:flask)
  _ = game.press("\r")
  sold = copy game.app.bench
  expect game.hold(" ", 5).contains("Paid") and game.app.bench == sold
}

test "a piece is paid for once, and joins the shelf as it was made" {
  var game = Game.new()
  game.make(:flask)
  expect game.press("\r\r").contains("Purse 36")
  expect game.app.shelf.pieces.map(piece => piece.outline) == [game.app.bench.glass.outline()]
}

test "a piece can be sold during a warning, and is shelved even if it earns nothing" {
  var game = Game.new()
  game.app.bench = hands.warned_of(:left_to_cool)
  expect game.press("\r").contains("Paid 0 of 40")
  expect game.app.shelf.pieces.map(piece => piece.pay) == [0]
}

// Each remark is in the list, and its number is on the picture, at the place that it's about.
fn Game.expect_remarks_shown(edit self) {
  (screen, sight) = (@screen(), @sight())
  sale = @app.sale else panic("it wasn't sold")
  for index, remark in sale.remarks {
    expect screen.contains("{index + 1} {remark.words(@app.order.design())}")
    column = column_of("{if index % 2 == 0 { "▼" } else { "▲" }}{index + 1}", screen)

    // A marker may step aside for one that came before it.
    expect 0 <= sight.column_at(remark.x) - column <= 3 * index
  }
}

test "each remark's number is on the picture as well as in the list" {
  var game = Game.new(each((80, 20), (120, 40)))
  game.make(each(Order.all))
  game.app.order = :gourd
  _ = game.press("\r")
  game.expect_remarks_shown()
}

test "however a piece is fumbled, it can be drawn, judged and shelved" (
  start: hands.Start,
  gestures: hands.Gestures,
  order: Order,
) {
  var game = Game.new((80, 20))
  (game.app.order, game.app.bench) = (order, hands.fumbled(start, gestures))
  screen = game.screen()
  if game.app.bench.loss is some(cause) {
    expect screen.contains(cause.obituary)
  } else {
    expect game.app.bench.warnings().all(hazard => screen.contains(alarm(hazard)))
    expect game.press("\r").contains("Paid")
    game.expect_remarks_shown()
    expect game.press("s").contains("1 of 1")
  }
}
