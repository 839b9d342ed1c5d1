// The shelf's screen: the pieces, and which of them is selected.
import ./game { Game, end, escape, home, left, right }
import ./glass
import ./orders { Order }
import ./hands

test "the shelf shows the piece that was made, and not the one that was ordered" {
  var game = Game.new()
  game.make(each(Order.all))
  game.app.order = :flask
  rows = game.press("\rs").lines()[1..20].count(line => not line.is_blank())

  // A piece of 200 mm would fill 18 rows.
  expect (rows - game.app.bench.glass.length() * 18 / (200 * mm)).abs() <= 2
}

test "the shelf opens at the newest piece, and scrolls to the oldest" {
  var game = Game.new()
  expect game.press("s").contains("nothing here yet")
  _ = game.press(left + right + "s")
  for order in Order.all {
    game.make(order)
    _ = game.press("\r")
  }

  expect game.press("s" + right).contains("Glass dumbbell for Hugo the strongman   10 of 10")
  expect game.press(left.repeat(3)).contains("Drooping retort for Doctor Zosima   7 of 10")
  expect game.press(left).contains("▸ 65 ◂")
  expect game.press(home + left).contains("▸ 36 ◂")
  expect game.press("s").contains("try this one again")
}

test "on the shelf, ? and n change nothing, and Esc returns to the verdict" {
  var game = Game.new()
  (at_verdict, on_shelf) = (game.press(" \r"), game.press("s"))
  expect on_shelf.contains("1 of 1")
  expect game.press("?") == on_shelf and game.press("n") == on_shelf
  expect game.press(escape) == at_verdict
}

fn with_thirty_flasks(size: (Int, Int)) -> Game {
  var game = Game.new(size), stock = shelf.Shelf.new()
  shape = hands.made_by_the_method(:flask).glass.outline()
  for id in 0..30 {
    stock.add(Piece { id: "{id}", order: :flask, outline: shape, shape: 100, walls: 100, pay: 40 })
  }

  game.app = App.new(stock)
  game
}

test "Home and End go to the ends of a long shelf, whose purse has a comma" {
  var game = with_thirty_flasks((80, 24))
  expect game.screen().contains("Purse 1,200")
  expect game.press("s").contains(" 30 of 30")
  expect game.press(home).contains(" 1 of 30")
  expect game.press(end).contains(" 30 of 30")
  expect game.press(right).contains(" 30 of 30")
}

test "a taller window has more planks, and a wider one has more pieces on each" {
  (size, planks) = each(((80, 24), List.filled(1, 4)), ((80, 44), [4, 4]), ((160, 44), [8, 8]))
  var game = with_thirty_flasks(size)

  // Each piece's pay is written on its plank.
  rows = game.press("s").lines().filter(row => not row.contains("crowns"))
  expect rows.map(row => row.words().list().count(word => word == "40")).filter(count => count > 0)
    == planks
}

test "any piece that a file could hold can be shown" (piece: shelf.Piece, columns: u8, rows: u8) {
  var game = Game.new((80 + Int(columns) / 2, 20 + Int(rows) / 4))
  game.app.shelf.edit_value(stock => stock.add(piece))
  expect game.press("s").contains("1 of 1")
}

// The orders stand in for the pieces' ids, so that two shelves often share some.
fn shelf_of(orders: [Order]) -> shelf.Shelf {
  var stock = shelf.Shelf.new()
  shape = glass.Glass.gather().outline()
  for order in orders {
    stock.add(shelf.Piece { id: order.name, order, outline: shape, shape: 0, walls: 0, pay: 0 })
  }

  stock
}

test "whatever a save leaves on the shelf, the right piece is named, or else there's none" (
  before: List<Order>,
  steps_left: u8,
  after: List<Order>,
) {
  var game = Game.new((80, 20))
  game.app = App.new(shelf_of(before))
  opened = game.press("s" + left.repeat(steps_left % 4))
  was = Order.all.first_where(order => opened.contains(order.design().title))
  game.app.adopt_saved_shelf(shelf_of(after))

  (screen, orders) = (game.screen(), game.app.shelf.pieces.map(piece => piece.order))
  expect screen.contains("nothing here") == orders.is_empty()
  if orders.is_empty() { return }
  at = orders.find_where(order => order == was) else (orders.size - 1)
  design = orders[at].design()
  expect screen.contains("{design.title} for {design.customer}   {at + 1} of {orders.size}")
}
