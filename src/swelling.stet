// The proof that hot, thin walls swell first, in the tick that the game runs. A tick may also
// stretch, flare, pinch and smooth a ring, so a puff is measured against the same tick without one.
// The game runs none of this.
part of glass

// What a puff adds to a ring's radius, given the piece after a tick with one and without.
spec fn gain(blown: Glass, still: Glass, index: RingIndex) -> Int {
  blown.rings[index].radius - still.rings[index].radius
}

// The pipe steadies the 24 mm next to it, and a ring stays between 2 mm and 160 mm wide.
spec fn is_free(piece: Glass, blown: Glass, still: Glass, index: RingIndex) -> Bool {
  piece.middle(index) >= 24 * mm
    and still.rings[index].radius > 1 * mm
    and blown.rings[index].radius < 80 * mm
}

// A puff widens the hotter, thinner of two rings by at least as large a share of its radius. Each
// gain may be out by 2 micrometres of rounding.
pub proof fn hot_thin_rings_swell_first(
  piece: Glass,
  forces: Forces,
  first: RingIndex,
  second: RingIndex,
) {
  require piece.rings[first].heat >= piece.rings[second].heat
  require piece.wall(first) <= piece.wall(second)

  claim if piece.after_tick(Forces { ..forces, is_blowing: true }) returns blown
      and piece.after_tick(Forces { ..forces, is_blowing: false }) returns still
      and is_free(piece, blown, still, first) {
    (gain(blown, still, first) + 2) * piece.rings[second].radius
      >= (gain(blown, still, second) - 2) * piece.rings[first].radius
  }

  (one, other) = (piece.rings[first], piece.rings[second])
  the_rate_rises_with_heat_and_thinness(one.heat, other.heat, piece.wall(first), piece.wall(second))
  a_puff_adds_the_swelling(one, piece.site(first), forces)
  a_puff_adds_the_swelling(other, piece.site(second), forces)
  if piece.after_tick(Forces { ..forces, is_blowing: true }) returns blown
      and piece.after_tick(Forces { ..forces, is_blowing: false }) returns still
      and is_free(piece, blown, still, first) {
    shares_compare(
      gain(blown, still, first) + 2,
      one.radius,
      ring.swelling(one.heat, piece.wall(first)),
      gain(blown, still, second) - 2,
      other.radius,
      ring.swelling(other.heat, piece.wall(second)),
    )
  }
}

// A puff that did nothing would keep that rule too. But it widens any ring that's at least 800° and
// 10 mm across, and whose wall is 10 mm or less. It never narrows one.
pub proof fn a_puff_swells_hot_glass(piece: Glass, forces: Forces, index: RingIndex) {
  claim if piece.after_tick(Forces { ..forces, is_blowing: true }) returns blown
      and piece.after_tick(Forces { ..forces, is_blowing: false }) returns still {
    here = piece.rings[index]
    is_workable =
      here.heat >= 800 * degree and here.radius >= 5 * mm and piece.wall(index) <= 10 * mm
    gain(blown, still, index)
      >= if is_workable and is_free(piece, blown, still, index) { 1 } else { 0 }
  }

  a_puff_adds_the_swelling(piece.rings[index], piece.site(index), forces)
  if piece.rings[index].heat >= 800 * degree and piece.wall(index) <= 10 * mm {
    the_rate_rises_with_heat_and_thinness(
      piece.rings[index].heat,
      800 * degree,
      piece.wall(index),
      10 * mm,
    )
  }
}

// The rest are the lemmas that those two proofs use.

// Of two walls, the one that's at least as hot and at least as thin swells at least as fast.
pub proof fn the_rate_rises_with_heat_and_thinness(
  hot: ring.Heat,
  cool: ring.Heat,
  thin: Size,
  thick: Size,
) {
  require hot >= cool, thin <= thick

  claim ring.swelling(hot, thin) >= ring.swelling(cool, thick)
}

// What a puff adds to a ring's radius in a tick is its `swelling`, give or take 2 micrometres of
// rounding. It adds less near the pipe, or at the limits of the radius, and never takes any away.
pub proof fn a_puff_adds_the_swelling(start: Ring, site: Site, forces: Forces) {
  claim if start.after_tick(site, Forces { ..forces, is_blowing: true }) returns blown
      and start.after_tick(site, Forces { ..forces, is_blowing: false }) returns still {
    gain = blown.radius - still.radius
    due = start.radius * ring.swelling(start.heat, site.wall)
    gain >= 0
      and (gain - 2) * 1_000_000 <= due
      and if site.x >= 24 * mm and 1 * mm < still.radius and blown.radius < 80 * mm {
        (gain + 2) * 1_000_000 >= due
      }
  }

  puff = ring.swelling(start.heat, site.wall)
  unblown = start.growth(site, Forces { ..forces, is_blowing: false }).0

  // The puff adds to the rate of widening, and nothing else in the radius depends on it.
  prove start.growth(site, Forces { ..forces, is_blowing: true }).0 == unblown + puff
  widening_adds_up(start.radius, unblown, puff, min(site.x, 24 * mm) * 1000 / (24 * mm))
}

spec fn widened(radius: Int, rate: Int, freedom: Int) -> Int {
  radius * rate * freedom / 1000 / 1_000_000
}

proof fn widening_adds_up(radius: Int, rate: Int, extra: Int, freedom: Int) {
  require radius >= 0, extra >= 0, 0 <= freedom <= 1000

  spec gain = widened(radius, rate + extra, freedom) - widened(radius, rate, freedom)
  claim gain >= 0, (gain - 2) * 1_000_000 <= radius * extra
  claim if freedom == 1000 { (gain + 2) * 1_000_000 >= radius * extra }
}

// Each share is in millionths of its radius.
proof fn shares_compare(
  more: Int,
  radius: Int,
  share: Int,
  less: Int,
  other_radius: Int,
  other_share: Int,
) {
  require radius > 0, other_radius > 0, share >= other_share
  require more * 1_000_000 >= radius * share, less * 1_000_000 <= other_radius * other_share

  claim more * other_radius >= less * radius
}
