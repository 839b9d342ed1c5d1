import ./hands { made_by_the_method }
import ./orders { Order }
import ./ring { Forces }

fn verdict_on(made: Order, wanted: Order) -> Verdict {
  judge(made_by_the_method(made).glass, wanted.design())
}

test "the method that each order shows earns most of its price" {
  order = each(Order.all)
  bench = made_by_the_method(order)
  expect bench.loss is none and bench.warnings().is_empty()
  expect judge(bench.glass, order.design()).pay * 100 >= order.design().price * 85
}

test "a lump earns nothing, and the wrong piece earns under half" {
  for wanted in Order.all {
    expect judge(Glass.gather(), wanted.design()).pay == 0
    if wanted is not :flask {
      expect verdict_on(:flask, wanted).pay * 2 < wanted.design().price
    }
  }
}

test "pay rises as a float is blown toward its outline, and falls once it's past" {
  var piece = Glass.gather(), pays = List<Int>()
  for _ in 0..24 {
    for _ in 0..10 {
      piece.tick(Forces { is_blowing: true, furnace_mouth: -20 * mm })
    }

    pays.push(judge(piece, Order.float.design()).pay)
  }

  best = pays.find_max_by(pay => pay) else panic("no pay")
  expect pays[best] >= 20 and pays.last() == 0
  expect pays[..best].is_sorted() and pays[best..].reversed().is_sorted()
}

test "the same outline earns less with walls that are too thin or too thick" {
  piece = made_by_the_method(:vase).glass
  sound = Order.vase.design()
  fussy = each(Design { ..sound, thinnest_wall: 2500 }, Design { ..sound, thickest_wall: 1500 })
  expect judge(piece, fussy).shape == judge(piece, sound).shape
  expect judge(piece, fussy).pay < judge(piece, sound).pay * 2 / 3
}

test mismatch {
  Section { radius: 10 }, Section { radius: 13 } => 6
  Section { radius: 10, drop: 4 }, Section { radius: 10 } => 8
  Section { radius: 10, drop: 99 }, Section { radius: 5 } => 30
  none, Section { radius: 7, drop: 50 }          => 14
  none, none                                     => 0
}
