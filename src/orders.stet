// The customers and what they want. Sizes in this file's tables are in millimetres.
import ./glass { pipe_radius }
import ./outline { Outline, Point, Section, mm }

pub const max_price = 1000

// These names are saved on the shelf.
pub type Order =
  | flask
  | float
  | vase
  | vial
  | gourd
  | decanter
  | retort
  | pipette
  | beads
  | dumbbell

type Form = cone(near_radius: Int, far_radius: Int) | ball(radius: Int)

// A named stretch of an outline. Where parts overlap, the widest one counts.
pub data Part { name: Text, from: Int, to: Int, form: Form }

type WallLimit = Int where 0 < it <= 10 * mm

pub data Design {
  title: Text,
  customer: Text,
  request: Text,
  // A way to make it, which is shown at the bench. It may take two lines.
  method: Text,
  price: Int where 0 < it <= max_price,
  parts: List<Part>,
  // How far the tip should hang below the pipe.
  droop: Int = 0,
  // The walls that the customer calls sound, in micrometres.
  thinnest_wall: WallLimit = 1000,
  thickest_wall: WallLimit = 5000,
  // The color of the finished glass.
  tint: (u8, u8, u8),
}

pub fn Order.design(self) -> read Design { designs[Int(self)] }

pub fn Order.next(self) -> Order { Order.all[(Int(self) + 1) % Order.all.size] }

const designs: List<Design> = Order.all.map(design_of)

fn design_of(order: Order) -> Design {
  match order {
    :flask => Design {
      title: "Long-necked flask",
      customer: "Odile the apothecary",
      request: "A long neck, please, so that the fumes stay in.",
      method: "Tilt down to 140 mm and level. Tool to 96, heat (f), then puff.",
      price: 40,
      parts: [part("neck", 0, 110, :cone(8, 13)), part("bulb", 89, 168, :ball(34))],
      tint: (110, 215, 170),
    }
    :float => Design {
      title: "Net float",
      customer: "Bram the fisherman",
      request: "Round as the moon, and stout enough for the harbor.",
      method: "Heat it all (F) and puff. Reheat when it stops growing.",
      price: 25,
      parts: [part("stub", 0, 25, :cone(8, 18)), part("ball", 16, 92, :ball(40))],
      thinnest_wall: 1200,
      tint: (90, 185, 235),
    }
    :vase => Design {
      title: "Pear vase",
      customer: "Mrs Quill the florist",
      request: "Like a ripe pear, with room for one sweet pea.",
      method: "Tilt down to 85 mm and level. Heat it all (F), then puff.",
      price: 35,
      parts: [part("shoulder", 0, 85, :cone(10, 35)), part("belly", 45, 130, :ball(35))],
      tint: (235, 140, 175),
    }
    :vial => Design {
      title: "Weather glass",
      customer: "Captain Ferreira",
      request: "Long and slim, to hang by the mast. No belly on it.",
      method: "Tilt down, and reheat (F) until it's 175 mm. Level, and puff a little.",
      price: 30,
      parts: [part("stem", 0, 155, :cone(7, 16)), part("end", 116, 196, :ball(17))],
      thickest_wall: 9000,
      tint: (205, 225, 235),
    }
    :gourd => Design {
      title: "Pilgrim's gourd",
      customer: "Brother Anselm",
      request: "Two bellies, with a waist to tie my cord around.",
      method: "Stretch to 90 mm, heat it all and puff. Reheat, and pinch the waist.",
      price: 55,
      parts: [
        part("neck", 0, 40, :cone(8, 21)),
        part("upper belly", 18, 64, :ball(22)),
        part("waist", 50, 85, :cone(12, 12)),
        part("lower belly", 76, 128, :ball(30)),
      ],
      tint: (235, 180, 80),
    }
    :decanter => Design {
      title: "Ship's decanter",
      customer: "The Admiral's steward",
      request: "So broad that no storm can tip it over.",
      method: "Stretch to 120 mm. Heat past 76 and puff, then reheat and spin fast.",
      price: 70,
      parts: [part("neck", 0, 85, :cone(8, 14)), part("bowl", 69, 133, :ball(43))],
      thinnest_wall: 900,
      tint: (120, 135, 245),
    }
    :retort => Design {
      title: "Drooping retort",
      customer: "Doctor Zosima",
      request: "It must bow its head, or the gold won't run out.",
      method: "Make a small flask. Heat it all briefly, then stop the spin (a).",
      price: 80,
      parts: [part("neck", 0, 100, :cone(7, 14)), part("bulb", 74, 148, :ball(26))],
      droop: 28,
      tint: (185, 130, 235),
    }
    :pipette => Design {
      title: "Bulb pipette",
      customer: "Ines the assayer",
      request: "Slim as a reed, with one bulb in the middle to hold the measure.",
      method: """
        Pinch at 40 for 3 s. Heat it all for 4 s, stretch to 150 mm, and level.
        Torch (t) at 76 for 5 s, put it out, and puff until it's 174 mm long.
        """,
      price: 90,
      parts: [
        part("tube", 0, 74, :cone(8, 9)),
        part("bulb", 56, 114, :ball(20)),
        part("spout", 94, 165, :cone(10, 8)),
        part("tip", 154, 174, :ball(8)),
      ],
      thickest_wall: 10_000,
      tint: (150, 235, 225),
    }
    :beads => Design {
      title: "String of beads",
      customer: "Madame Sorel",
      request: "Three beads in a row, each a little plumper than the last.",
      method: """
        Stretch to 115 mm, heat it all 3 s, and puff to 140 mm long. Torch (t) at 32
        for 4 s, then puff to 156. At 108 and then at 60, torch 2 s and pinch 2 s.
        """,
      price: 100,
      parts: [
        part("string", 0, 118, :cone(8, 11)),
        part("first bead", 12, 62, :ball(17)),
        part("middle bead", 62, 109, :ball(19)),
        part("last bead", 108, 156, :ball(21)),
      ],
      thickest_wall: 6000,
      tint: (240, 110, 110),
    }
    :dumbbell => Design {
      title: "Glass dumbbell",
      customer: "Hugo the strongman",
      request: "Two balls on a slim stem. The crowd needn't know that it's hollow.",
      method: """
        Stretch to 110 mm, tool to 56. Heat it all 5 s, pinch 4 s, reheat 3 s, and air
        (c) 2 s. Puff to 128 mm long. Torch (t) at 28 for 3 s, then puff to 148.
        """,
      price: 120,
      parts: [
        part("stub", 0, 30, :cone(8, 14)),
        part("near ball", 10, 66, :ball(20)),
        part("stem", 50, 105, :cone(8, 8)),
        part("far ball", 89, 148, :ball(23)),
      ],
      thinnest_wall: 800,
      thickest_wall: 10_000,
      tint: (190, 215, 110),
    }
  }
}

fn part(name: Str, from: Int, to: Int, form: Form) -> Part { Part { name, from, to, form } }

// `x` and the result are in micrometres. The radius is 0 outside the part.
fn Part.radius_at(self, x: Int) -> Int {
  (before, after) = (x - @from * mm, @to * mm - x)
  if before < 0 or after < 0 { return 0 }
  match @form {
    :cone(near, far) => (near * after + far * before) / (@to - @from)
    :ball(radius) => 2 * radius * (before * after).isqrt() / (@to - @from)
  }
}

fn Design.last_part(self) -> read Part { @parts.last() else panic("a design has no parts") }

pub fn Design.outline(self) -> Outline {
  end = @last_part().to
  Outline {
    points: List.filled_by(end + 1, at => Point {
      x: at * mm,
      section: Section {
        radius: @part_at(at * mm).radius_at(at * mm),
        drop: @droop * mm * at * at / (end * end),
      },
    }),
  }
}

// Anything past the end of the outline counts as its last part.
pub fn Design.part_at(self, x: Int) -> read Part {
  widest = @parts.max_by(each => each.radius_at(x)) else panic("a design has no parts")
  if widest.radius_at(x) > 0 { widest } else { @last_part() }
}

test "every outline starts at the pipe, has no gap, and closes at its tip" {
  points = each(Order.all).design().outline().points
  expect (points[0].section.radius - pipe_radius).abs() <= 2 * mm
  expect points[..points.size - 1].all(point => point.section.radius > 0)
  expect points[points.size - 1].section.radius == 0
}

test "a place is named for the part that's widest there" {
  names = [10, 100, 300].map(at => Order.flask.design().part_at(at * mm).name)
  expect names == ["neck", "bulb", "bulb"]
  expect Order.gourd.design().part_at(70 * mm).name == "waist"
}

test "the customers come round again" {
  expect Order.flask.next() is :float and Order.dumbbell.next() is :flask
}

// The radii at which an outline stops widening, and those at which it starts to again.
fn bulges_and_waists(order: Order) -> (List<Int>, List<Int>) {
  var radii = order.design().outline().points.map(point => point.section.radius)
  radii.dedup()
  var bulges = List<Int>(), waists = List<Int>()
  for at in 1..radii.size - 1 {
    if radii[at - 1] < radii[at] and radii[at] > radii[at + 1] { bulges.push(radii[at]) }
    if radii[at - 1] > radii[at] and radii[at] < radii[at + 1] { waists.push(radii[at]) }
  }

  (bulges, waists)
}

test "a pipette has one bulb, a dumbbell two balls and a string three beads, with slim glass between" {
  (order, count) = each((Order.pipette, 1), (Order.dumbbell, 2), (Order.beads, 3))
  (bulges, waists) = bulges_and_waists(order)
  expect bulges.count(radius => radius > 15 * mm) == count
  expect waists.all(radius => radius <= 11 * mm)
}
