// Every piece that the player has finished. The purse is what they were paid in all.
import json { Json }
import ./orders { Order }
import ./outline { Outline }
import ./verdict { Percent }

pub data Piece {
  // A save that seemed to fail may have worked, so the id tells whether a piece is there already.
  id: Text,
  order: Order,
  outline: Outline,
  shape: Percent,
  walls: Percent,
  pay: Int where 0 <= it <= orders.max_price,
}

// The oldest piece comes first.
pub type Shelf { pub readonly pieces: List<Piece> = [] }

pub Shelf is Json { is_saved = true }

pub fn Shelf.new() -> Shelf { Shelf {} }

pub fn Shelf.has(self, id: Str) -> Bool { @pieces.any(piece => piece.id == id) }

// Where the newest piece is, or 0 if the shelf is empty.
pub fn Shelf.last_position(self) -> Size { max(@pieces.size - 1, 0) }

pub fn Shelf.purse(self) -> Int { @pieces.sum(piece => piece.pay) }

pub fn Shelf.add(edit self, piece: Piece) {
  // Nothing that's on the shelf is lost, and a piece joins it, and is paid for, just once.
  claim @pieces == if (old self).has(piece.id) { old @pieces } else { old @pieces + [piece] }
  claim @purse() == (old self).purse() + if (old self).has(piece.id) { 0 } else { piece.pay }
  claim @has(piece.id)

  if not @has(piece.id) { @pieces.push(piece) }
}
