import ./bench { Bench, Move }
import ./hands { Gestures, Hands, Start, following_the_method, fumbled, made_by_the_method }
import ./orders { Order }
import ./ring { Forces }

fn verdict_on(made: Order, wanted: Order) -> Verdict {
  judge(made_by_the_method(made).glass, wanted.design())
}

test "the method that each order shows earns most of its price" {
  order = each(Order.all)
  bench = made_by_the_method(order)
  expect bench.loss is none and bench.warnings().is_empty()
  expect judge(bench.glass, order.design()).pay * 100 >= order.design().price * 85
}

// Makes an order's moves at the same times, but for those that are left out. Returns the pay, and
// whether there was ever a warning.
fn replayed(order: Order, left_out: [Move]) -> (Int, Bool) {
  var hands = Hands {}, was_warned = false
  for step in following_the_method(order).steps {
    if step is :make(move) and left_out.has(move) { continue }
    hands.play([step])
    if not hands.bench.warnings().is_empty() { was_warned = true }
  }

  bench = hands.bench
  (if bench.loss is none { judge(bench.glass, order.design()).pay } else { 0 }, was_warned)
}

test "the last three methods raise no warning, and earn a fifth of the price less with no jet" {
  order = each(Order.pipette, :beads, :dumbbell)
  (price, (pay, was_warned)) = (order.design().price, replayed(order, []))
  expect price > Order.retort.design().price and pay * 100 >= price * 85 and not was_warned
  expect (pay - replayed(order, [:torch, :air]).0) * 5 >= price
}

test "the dumbbell's method needs each of the torch and the air" {
  lost = replayed(:dumbbell, []).0 - replayed(:dumbbell, [each(Move.torch, :air)]).0
  expect lost * 5 >= Order.dumbbell.design().price
}

// The piece's length, the sums of its rings' radii, bends and heats, and its pay.
fn fingerprint(order: Order) -> (Int, Int, Int, Int, Int) {
  piece = made_by_the_method(order).glass
  (
    piece.length(),
    piece.rings.sum(each => each.radius),
    piece.rings.sum(each => each.bend),
    piece.rings.sum(each => each.heat),
    judge(piece, order.design()).pay,
  )
}

// These figures were taken before there was a torch or any air.
test fingerprint {
  :flask    => (167085, 548540, 0, 24035712, 36)
  :float    => (90047, 854053, 0, 35047010, 24)
  :vase     => (131192, 755934, 0, 28695886, 34)
  :vial     => (194485, 382650, 0, 32610934, 30)
  :gourd    => (131250, 586791, 0, 32522274, 48)
  :decanter => (134526, 685620, 0, 23195300, 65)
  :retort   => (147278, 469489, 359732, 27261119, 76)
}

test "a lump earns nothing, and the wrong piece earns under half" {
  for wanted in Order.all {
    expect judge(Glass.gather(), wanted.design()).pay == 0
    if wanted is not :flask {
      expect verdict_on(:flask, wanted).pay * 2 < wanted.design().price
    }
  }
}

test "pay rises as a float is blown toward its outline, and falls once it's past" {
  var piece = Glass.gather(), pays = List<Int>()
  for _ in 0..24 {
    for _ in 0..10 {
      piece.tick(Forces { is_blowing: true, furnace_mouth: -20 * mm })
    }

    pays.push(judge(piece, Order.float.design()).pay)
  }

  best = pays.find_max_by(pay => pay) else panic("no pay")
  expect pays[best] >= 20 and pays.last() == 0
  expect pays[..best].is_sorted() and pays[best..].reversed().is_sorted()
}

test "the same outline earns less with walls that are too thin or too thick" {
  piece = made_by_the_method(:vase).glass
  sound = Order.vase.design()
  fussy = each(Design { ..sound, thinnest_wall: 2500 }, Design { ..sound, thickest_wall: 1500 })
  expect judge(piece, fussy).shape == judge(piece, sound).shape
  expect judge(piece, fussy).pay < judge(piece, sound).pay * 2 / 3
}

// Counts the squares of a 2 mm grid that are inside one outline and not the other.
fn squares_missed(piece: Glass, design: Design) -> Int {
  (made, wanted) = (piece.outline(), design.outline())
  var count = 0
  for x in 500..300 * mm by 2 * mm {
    (a, b) = (made.at(x), wanted.at(x))
    for y in -90 * mm..300 * mm by 2 * mm {
      in_made = a is some(slice) and (y - slice.drop).abs() < slice.radius
      in_wanted = b is some(slice) and (y - slice.drop).abs() < slice.radius
      if in_made != in_wanted { count += 1 }
    }
  }

  count
}

test "of two pieces, the one that plainly looks closer gets marks at least as good" (
  gestures: Gestures,
  made: Order,
  wanted: Order,
) {
  (one, other) = (fumbled(:hot_lump, gestures).glass, made_by_the_method(made).glass)
  design = wanted.design()
  (first, second) = (squares_missed(one, design), squares_missed(other, design))

  // The grid is coarse, so it can't rank pieces that are within a few percent of each other.
  if first * 110 + 4000 < second * 100 {
    expect judge(one, design).shape >= judge(other, design).shape
  }

  if second * 110 + 4000 < first * 100 {
    expect judge(other, design).shape >= judge(one, design).shape
  }
}

// Works out the marks again, slowly, from each outline's upper and lower edges and each ring's
// wall.
fn plain_marks(piece: Glass, design: Design) -> (Int, Int) {
  (made, wanted) = (piece.outline(), design.outline())
  var ordered = 0, missed = 0, flawed = 0
  for x in 1 * mm..400 * mm by 2 * mm {
    (a, b) = (made.at(x) else Section { radius: 0 }, wanted.at(x) else Section { radius: 0 })
    shared_height =
      min(a.drop + a.radius, b.drop + b.radius) - max(a.drop - a.radius, b.drop - b.radius)
    ordered += 2 * b.radius
    missed += 2 * a.radius + 2 * b.radius - 2 * max(shared_height, 0)
  }

  for index in 0..ring_count {
    wall = piece.wall(index)
    limit = wall.clamp(design.thinnest_wall, design.thickest_wall)
    flawed += (wall - limit).abs() * 1000 / limit
  }

  (((450 - missed * 1000 / ordered) / 4).clamp(0, 100), ((8100 - flawed) / 80).clamp(0, 100))
}

fn expect_plain_marks(piece: Glass, design: Design) {
  given = judge(piece, design)
  expect (given.shape, given.walls) == plain_marks(piece, design)
}

test "every slice and every ring counts toward the marks" (
  start: Start,
  gestures: Gestures,
  wanted: Order,
) {
  order = if start is :made(made) { made } else { wanted }
  expect_plain_marks(fumbled(start, gestures).glass, order.design())
}

test "the marks count the far end of a piece that's much too long, and walls that are all flawed" {
  var long = made_by_the_method(:vial).glass
  while long.length() < 235 * mm { long.tick(Forces { tilt: :down, furnace_mouth: 0 }) }
  design = Order.vial.design()
  expect 0 < judge(long, design).shape < 100
  expect_plain_marks(long, design)
  expect_plain_marks(Glass.gather(), Design { ..design, thickest_wall: 7000 })
}

test mismatch {
  Section { radius: 10 }, Section { radius: 13 } => 6
  Section { radius: 10, drop: 4 }, Section { radius: 10 } => 8
  Section { radius: 10, drop: 99 }, Section { radius: 5 } => 30
  none, Section { radius: 7, drop: 50 }          => 14
  none, none                                     => 0
}
