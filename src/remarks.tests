import ./glass { after_ticks }
import ./hands { Gestures, Hands, Start, fumbled, holding, made_by_the_method }
import ./orders { Order }
import ./ring { Forces, Spin, Tilt }

fn first_remark(piece: Glass, order: Order) -> Remark { remarks_on(piece, order.design())[0] }

test "a piece that earns the full price gets no complaint" {
  expect remarks_on(made_by_the_method(:vial).glass, Order.vial.design()).is_empty()
}

test "a lump is too short, and its walls are too thick" {
  design = Order.flask.design()
  words = remarks_on(Glass.gather(), design).map(remark => remark.words(design))
  expect words[0] == "It's 111 mm too short. Tilt down while it's hot."
  expect words.last() == "The neck's wall is too thick: 8.0 mm, not 5.0 or less."
}

test "a dent is pointed to where it was made" {
  dented = after_ticks(made_by_the_method(:vase).glass, 60, Forces { pinch_at: 90 * mm })
  remark = first_remark(dented, :vase)
  expect remark.fault is :narrow and remark.part == "belly" and (remark.x - 90 * mm).abs() <= 4 * mm
  expect remark.words(Order.vase.design()).contains("too narrow at {in_mm(remark.x)} mm")
}

test "a flask that's a little short isn't told that its bulb is too narrow at the very tip" {
  (piece, design) = (made_by_the_method(:flask).glass, Order.flask.design())
  expect 165 <= in_mm(piece.length()) <= 167
  remarks = remarks_on(piece, design)
  expect remarks.map(remark => (remark.fault, remark.part))
    == [(:narrow, "bulb"), (:narrow, "neck"), (:wide, "neck")]
  expect remarks[0].x < piece.length() - 8 * mm
  expect remarks[1].words(design)
    == "The neck is 3 mm too narrow at 31 mm. Torch it, and then puff."
}

test "torching a narrow neck and puffing, as its remark says to, earns more" {
  var hands = Hands { bench: made_by_the_method(:flask) }
  first = verdict.judge(hands.bench.glass, Order.flask.design()).pay
  hands.wait(5)
  hands.place_tool(32)
  hands.turn_on_for(:torch, 2)
  hands.play(holding(:puff, ring.ticks_per_second / 2))
  expect verdict.judge(hands.bench.glass, Order.flask.design()).pay > first
}

test "each way of missing is told apart" {
  vase = made_by_the_method(:vase).glass
  expect first_remark(after_ticks(vase, 60, Forces { spin: :stopped }), :vase).fault is :low
  expect first_remark(after_ticks(made_by_the_method(:retort).glass, 90, Forces {}), :retort).fault
    is :high
  expect first_remark(made_by_the_method(:vial).glass, :gourd).fault is :long
  unpinched = remarks_on(vase, Order.gourd.design())
  expect unpinched.any(remark => remark.fault is :wide and remark.part == "waist")
}

test "an overblown bulb is the wall that's too thin" {
  forces = Forces { is_blowing: true, furnace_mouth: 100 * mm }
  remarks =
    remarks_on(after_ticks(made_by_the_method(:flask).glass, 30, forces), Order.flask.design())
  expect remarks.last() is some(last) and last.fault is :thin and last.part == "bulb"
}

fn expect_true(remark: Remark, piece: Glass, design: Design) {
  (have, want) = (piece.outline().at(remark.x), design.outline().at(remark.x))
  (made, wanted) = (have else Section { radius: 0 }, want else Section { radius: 0 })
  wall = piece.ring_at(remark.x).map(index => piece.wall(index))
  extra_length = piece.length() - design.outline().length()
  expect match remark.fault {
    :wide => made.radius - wanted.radius == remark.amount / 2
    :narrow => wanted.radius - made.radius == remark.amount / 2
    :low => made.drop - wanted.drop == remark.amount
    :high => wanted.drop - made.drop == remark.amount
    :long => have is not none and want is none and remark.amount == extra_length
    :short => have is none and want is not none and remark.amount == -extra_length
    :thin => wall == remark.amount and remark.amount < design.thinnest_wall
    :thick => wall == remark.amount and remark.amount > design.thickest_wall
  }

  words = remark.words(design)
  expect remark.amount > 0 and words.size <= 76
  expect words.contains(if remark.fault is :high { "lower" } else { "too {remark.fault.name}" })
  if remark.fault is not :long | :short { expect words.contains(design.part_at(remark.x).name) }
  if remark.fault is :wide | :narrow { expect words.contains(" at {in_mm(remark.x)} mm") }
  if remark.fault is :wide { expect words.ends_with("Torch it, and then pinch.") }
  if remark.fault is :narrow { expect words.ends_with("Torch it, and then puff.") }
  if remark.fault is not :thin | :thick and remark.amount >= mm {
    expect words.contains(" {in_mm(remark.amount)} mm ")
  }
}

// A slice that missed, what a customer would say of it, and how much of it is in just one outline.
data Slip { x: Int, complaint: (Fault, Text), cost: Int }

// This is worked out from the edges of the two outlines, and shares nothing with `on_shape`.
fn slips(piece: Glass, design: Design) -> List<Slip> {
  (made, wanted) = (piece.outline(), design.outline())
  var found = List<Slip>()
  for x in 1 * mm..400 * mm by 2 * mm {
    match (made.at(x), wanted.at(x)) {
      (none, none) => {}
      (none, some(want)) =>
        found.push(Slip { x, complaint: (:short, "piece"), cost: 2 * want.radius })
      (some(have), none) =>
        found.push(Slip { x, complaint: (:long, "piece"), cost: 2 * have.radius })
      (some(have), some(want)) => {
        top = (have.drop - have.radius) - (want.drop - want.radius)
        bottom = (have.drop + have.radius) - (want.drop + want.radius)
        fault: Fault = if top > 0 and bottom > 0 {
          :low
        } else if top < 0 and bottom < 0 {
          :high
        } else if top < bottom {
          :wide
        } else {
          :narrow
        }

        cost = min(top.abs() + bottom.abs(), 2 * (have.radius + want.radius))
        found.push(Slip { x, complaint: (fault, design.part_at(x).name), cost })
      }
    }
  }

  found.filter(slip => slip.cost > 0)
}

fn expect_costliest_first(remarks: [Remark], piece: Glass, design: Design) {
  var costs = Map<(Fault, Text), Int>()
  missed = slips(piece, design)
  for slip in missed { costs.get_or_insert(slip.complaint, 0) += slip.cost }
  expect remarks.map(remark => costs.get((remark.fault, remark.part)) else 0)
    == costs.values().sorted().reversed().first_items(3)
  for remark in remarks {
    alike = missed.filter(slip => slip.complaint == (remark.fault, remark.part))
    clear = alike.filter(slip => {
      [piece.length(), design.outline().length()].all(tip => (slip.x - tip).abs() > 8 * mm)
    })

    spots = if remark.fault is :wide | :narrow and not clear.is_empty() { clear } else { alike }
    expect spots.first_where(slip => slip.x == remark.x)?.cost == spots.map(slip => slip.cost).max()
  }
}

fn expect_worst_wall(remark: Remark, piece: Glass, design: Design) {
  for index in 0..glass.ring_count {
    expect verdict.flaw(piece.wall(index), design) <= verdict.flaw(remark.amount, design)
  }
}

// Holds a piece's remarks to all that NOTES.md and README.md say of them.
fn expect_fair_remarks(piece: Glass, design: Design) {
  (marks, remarks) = (verdict.judge(piece, design), remarks_on(piece, design))
  expect remarks.is_empty() == (marks.pay == design.price)
  for remark in remarks { expect_true(remark, piece, design) }

  on_outline = remarks.count(remark => remark.fault is not :thin | :thick)
  expect remarks.size - on_outline == if marks.walls < 100 { 1 } else { 0 }
  if marks.walls < 100 { expect_worst_wall(remarks[on_outline], piece, design) }
  if marks.shape < 100 {
    expect_costliest_first(remarks[..on_outline], piece, design)
  } else {
    expect on_outline == 0
  }
}

test "the remarks are fair to a lump that had one steady handling" (
  order: Order,
  ticks: u8,
  is_blowing: Bool,
  tilt: Tilt,
  spin: Spin,
) {
  piece =
    after_ticks(Glass.gather(), ticks, Forces { is_blowing, tilt, spin, furnace_mouth: 30 * mm })
  expect_fair_remarks(piece, order.design())
}

test "the remarks are fair to a piece that was worked in many steps" (
  start: Start,
  gestures: Gestures,
  wanted: Order,
) {
  piece = fumbled(start, gestures).glass
  expect_fair_remarks(piece, wanted.design())
  if start is :made(order) { expect_fair_remarks(piece, order.design()) }
}

test "the remarks are fair to each order's piece, pinched or not, whoever is offered it" {
  piece = made_by_the_method(each(Order.all)).glass
  reheated = after_ticks(piece, 60, Forces { furnace_mouth: -20 * mm })
  pinched = [30, 60, 90].map(at => after_ticks(reheated, 50, Forces { pinch_at: at * mm }))
  for wanted in Order.all {
    expect_fair_remarks(piece, wanted.design())
    for dented in pinched { expect_fair_remarks(dented, wanted.design()) }
  }
}

test "a wall that only just misses isn't rounded onto its limit" {
  design = Order.flask.design()
  expect Remark { fault: :thin, part: "bulb", x: 0, amount: 990 }.words(design).contains("0.9 mm")
  expect Remark { fault: :thick, part: "bulb", x: 0, amount: 5010 }.words(design).contains("5.1 mm")
}
