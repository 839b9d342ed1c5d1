test "a fresh gather is a small, straight lump with even walls" {
  lump = Glass.gather()
  expect lump.length() == 56_800 and lump.outline().length() == lump.length()
  expect outline.in_mm(lump.outline().widest()) == 18 and lump.outline().lowest() == 0
  expect lump.wall(each(0..ring_count)) == 8 * mm
}

test "each ring is found at its own middle, and none is past the tip" {
  lump = Glass.gather()
  index = each(0..ring_count)
  expect lump.ring_at(lump.middle(index)) == index
  expect lump.outline().at(lump.middle(index))?.radius == lump.rings[index].radius
  expect lump.ring_at(lump.length()) is none
}

fn Glass.after(self, seconds: Int, forces: Forces = Forces {}) -> Glass {
  var worked = copy self
  for _ in 0..seconds * ring.ticks_per_second { worked.tick(forces) }
  worked
}

fn Glass.degrees(self, index: RingIndex) -> Int { @rings[index].heat / degree }

test "glass cools in the air, but never below the room's temperature" {
  expect 800 < Glass.gather().after(10).degrees(16) < 900
  expect 20 <= Glass.gather().after(900).degrees(16) < 60
}

test "the furnace heats only what's past its mouth" {
  cooled = Glass.gather().after(20)
  reheated = cooled.after(5, Forces { furnace_mouth: 35 * mm })
  expect reheated.degrees(31) > 1000
  expect reheated.degrees(0) < cooled.degrees(0)
}
