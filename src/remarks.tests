import ./hands { made_by_the_method }
import ./orders { Order }
import ./ring { Forces, Spin, Tilt }

fn worked(take piece: Glass, ticks: Int, forces: Forces) -> Glass {
  var result = piece
  for _ in 0..ticks { result.tick(forces) }
  result
}

fn first_remark(piece: Glass, order: Order) -> Remark { remarks_on(piece, order.design())[0] }

test "a piece that earns the full price gets no complaint" {
  expect remarks_on(made_by_the_method(:vial).glass, Order.vial.design()).is_empty()
}

test "a lump is too short, and its walls are too thick" {
  design = Order.flask.design()
  words = remarks_on(Glass.gather(), design).map(remark => remark.words(design))
  expect words[0] == "It's 111 mm too short. Tilt down while it's hot."
  expect words.last() == "The neck's wall is too thick: 8.0 mm, not 5.0 or less."
}

test "a dent is pointed to where it was made" {
  dented = worked(made_by_the_method(:vase).glass, 60, Forces { pinch_at: 90 * mm })
  remark = first_remark(dented, :vase)
  expect remark.fault is :narrow and remark.part == "belly" and (remark.x - 90 * mm).abs() <= 4 * mm
  expect remark.words(Order.vase.design()).contains("too narrow at {in_mm(remark.x)} mm")
}

test "each way of missing is told apart" {
  vase = made_by_the_method(:vase).glass
  expect first_remark(worked(vase, 60, Forces { spin: :stopped }), :vase).fault is :low
  expect first_remark(worked(made_by_the_method(:retort).glass, 90, Forces {}), :retort).fault
    is :high
  expect first_remark(made_by_the_method(:vial).glass, :gourd).fault is :long
  unpinched = remarks_on(vase, Order.gourd.design())
  expect unpinched.any(remark => remark.fault is :wide and remark.part == "waist")
}

test "an overblown bulb is the wall that's too thin" {
  forces = Forces { is_blowing: true, furnace_mouth: 100 * mm }
  remarks = remarks_on(worked(made_by_the_method(:flask).glass, 30, forces), Order.flask.design())
  expect remarks.last() is some(last) and last.fault is :thin and last.part == "bulb"
}

test "whenever the pay is short, each remark is true of the spot that it points to" (
  order: Order,
  ticks: u8,
  is_blowing: Bool,
  tilt: Tilt,
  spin: Spin,
) {
  design = order.design()
  piece = worked(Glass.gather(), ticks, Forces { is_blowing, tilt, spin, furnace_mouth: 30 * mm })
  remarks = remarks_on(piece, design)
  expect remarks.is_empty() == (verdict.judge(piece, design).pay == design.price)
  for remark in remarks {
    (have, want) = (piece.outline().at(remark.x), design.outline().at(remark.x))
    (made, wanted) = (have else Section { radius: 0 }, want else Section { radius: 0 })
    wall = piece.ring_at(remark.x).map(index => piece.wall(index))
    expect remark.words(design).size <= 76
    expect match remark.fault {
      :wide => made.radius - wanted.radius == remark.amount / 2
      :narrow => wanted.radius - made.radius == remark.amount / 2
      :low => made.drop - wanted.drop == remark.amount
      :high => wanted.drop - made.drop == remark.amount
      :long => have is not none and want is none
      :short => have is none and want is not none
      :thin => wall == remark.amount and remark.amount < design.thinnest_wall
      :thick => wall == remark.amount and remark.amount > design.thickest_wall
    }
  }
}

test "a wall that only just misses isn't rounded onto its limit" {
  design = Order.flask.design()
  expect Remark { fault: :thin, part: "bulb", x: 0, amount: 990 }.words(design).contains("0.9 mm")
  expect Remark { fault: :thick, part: "bulb", x: 0, amount: 5010 }.words(design).contains("5.1 mm")
}
