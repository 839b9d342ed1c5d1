// The proof that the torch and the air change only nearby heat. The game runs none of this.
part of glass

// Beside the same tick without it, a jet changes nothing but heat, and only within 20 mm of where
// it's aimed. The torch never cools a ring, and the air never warms one.
pub proof fn a_jet_changes_only_nearby_heat(
  piece: Glass,
  forces: Forces,
  jet: Jet,
  tool: Size,
  index: RingIndex,
) {
  claim if piece.after_tick(Forces { ..forces, jet_at: (jet, tool) }) returns aimed
      and piece.after_tick(Forces { ..forces, jet_at: none }) returns left {
    (on, off) = (aimed.rings[index], left.rings[index])
    on == Ring { ..off, heat: on.heat }
      and (on.heat == off.heat or (piece.middle(index) - tool).abs() < 20 * mm)
      and if jet is :torch { on.heat >= off.heat } else { on.heat <= off.heat }
  }
}
