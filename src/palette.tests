test "glass that can be worked glows warm, and rigid glass doesn't" (heat: Heat) {
  light = glow(heat)
  if heat >= 710 * degree { expect light.red >= 200.0 }
  if heat <= 690 * degree { expect light.red <= 165.0 and light.blue >= 150.0 }
}

test "hotter glass glows brighter" (one: Heat, other: Heat) {
  (cool, hot) = (min(one, other), max(one, other))
  if cool >= 710 * degree {
    expect glow(cool).red <= glow(hot).red and glow(cool).green <= glow(hot).green
  }
}
