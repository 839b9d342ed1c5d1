test "a fresh gather is a small, straight lump with even walls" {
  lump = Glass.gather()
  expect lump.length() == 56_800 and lump.outline().length() == lump.length()
  expect outline.in_mm(lump.outline().widest()) == 18 and lump.outline().lowest() == 0
  expect lump.wall(each(0..ring_count)) == 8 * mm
}

test "each ring is found at its own middle, and none is past the tip" {
  lump = Glass.gather()
  index = each(0..ring_count)
  expect lump.ring_at(lump.middle(index)) == index
  expect lump.outline().at(lump.middle(index))?.radius == lump.rings[index].radius
  expect lump.ring_at(lump.length()) is none
}
