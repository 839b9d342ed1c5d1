// The state of the game, and what the player can do to it. There are no ports here.
import ./bench { Bench, Move }
import ./hazards { Hazard }
import ./orders { Order }
import ./remarks { Remark }
import ./ring { Spin }
import ./shelf { Piece, Shelf }
import ./verdict { Verdict }

const ticks_per_hurried_beat = 4

pub data Sale { verdict: Verdict, remarks: List<Remark> }

// A screen that the player has turned aside to look at. The glass waits meanwhile.
pub type Aside = shelf(selected: Size) | help

pub data App {
  order: Order = :flask,
  bench: Bench = Bench.new(),
  // The bench knows nothing of this, so a hurry can't change how the glass turns out.
  is_hurrying: Bool = false,
  // This is set once the piece has been cracked off.
  sale: Sale? = none,
  aside: Aside? = none,
  // The player has pressed q with something to lose, and has yet to answer. The glass waits.
  is_asked_to_quit: Bool = false,
  // The whole state is copied for each event, so the shelf, which grows, is shared.
  shelf: Frozen<Shelf> = Frozen.of(Shelf.new()),
  // The pieces on the shelf that aren't yet in its file, and why not, if a save has failed.
  unsaved: List<Piece> = [],
  save_problem: Text? = none,
  // These only drive the animation: the ticks so far, the pipe's turns, and the ticks since the
  // piece broke.
  clock: Size = 0,
  turns: F64 = 0.0,
  broken_for: Size = 0,
}

// A visit begins with the customer after the last one who was served.
pub fn App.new(take saved: Shelf) -> App {
  order: Order = if saved.pieces.last() is some(piece) { piece.order.next() } else { :flask }
  App { order, shelf: Frozen.of(saved) }
}

table turns_per_tick(spin: Spin) -> F64 {
  :stopped => 0.0
  :slow    => 0.012
  :steady  => 0.035
  :fast    => 0.11
}

pub fn App.tick(edit self) {
  claim @shelf == old @shelf, @unsaved == old @unsaved

  @bench.tick()
  @clock += 1
  @turns += turns_per_tick(@bench.spin)
  if @bench.loss is not none { @broken_for += 1 }
}

// Lets a twentieth of a second pass on the clock, which is one tick unless the player is hurrying.
// A hurried beat stops at the tick that raises a warning, so that all of the warning is seen.
pub fn App.beat(edit self) {
  // The bench gets nothing but its own ticks: one as before, or up to four in a hurry.
  spec first = after_tick(old @bench)
  spec second = after_tick(first)
  spec third = after_tick(second)
  claim @bench
    == if not old @is_hurrying or first.needs_usual_speed() {
      first
    } else if second.needs_usual_speed() {
      second
    } else if third.needs_usual_speed() {
      third
    } else {
      after_tick(third)
    }

  claim @is_hurrying == old @is_hurrying

  // A hurry never shortens a warning, since no beat takes more than one of its ticks.
  claim every hazard: Hazard {
    @bench.strain(hazard).warned_ticks <= (old @bench).strain(hazard).warned_ticks + 1
  }

  @tick()
  for _ in 1..ticks_per_hurried_beat {
    if @is_hurrying and not @bench.needs_usual_speed() { @tick() }
  }
}

pub fn App.toggle_hurry(edit self) {
  // This isn't a move, so it changes nothing but the hurry.
  claim identical(self, App { ..old self, is_hurrying: @is_hurrying })

  if @bench.loss is none { @is_hurrying = not @is_hurrying }
}

pub fn App.apply(edit self, move: Move) {
  // A move does the same to the bench, hurried or not, and only a puff or a pinch ends the hurry.
  claim @bench == after_move(old @bench, move)
  claim @is_hurrying == (old @is_hurrying and move is not :puff | :pinch)

  @bench.apply(move)
  if move is :puff | :pinch { @is_hurrying = false }
}

// The claims above compare with these, which say what the bench does when there's no hurry.
fn after_tick(start: Bench) -> Bench {
  var next = copy start
  next.tick()
  next
}

fn after_move(start: Bench, move: Move) -> Bench {
  var next = copy start
  next.apply(move)
  next
}

// Puts a fresh lump on the pipe.
pub fn App.begin(edit self, order: Order) {
  // Scrapping a piece costs nothing, and earns nothing.
  claim @shelf == old @shelf, @unsaved == old @unsaved

  (@order, @bench, @sale, @broken_for) = (order, Bench.new(), none, 0)
  @is_hurrying = false
}

// Whether there's a piece on the pipe that has been worked, and isn't broken or sold.
pub fn App.is_working(self) -> Bool { @bench.has_begun and @bench.loss is none and @sale is none }

// Takes the piece off the pipe, has the customer judge it, and puts it on the shelf under this id.
pub fn App.crack_off(edit self, id: Str) {
  // A piece that's untouched, broken or sold already isn't paid for. Any other is, just once.
  spec is_for_sale = (old @bench).has_begun and (old @bench).loss is none and (old @sale) is none
  claim if not is_for_sale { identical(self, old self) }
  claim @bench == old @bench, @order == old @order

  // The customer gives the verdict on this glass, as the piece that they ordered.
  claim if is_for_sale {
    @sale is some(sale)
      and sale.verdict == verdict.judge(@bench.glass, @order.design())
      and sale.remarks == remarks.remarks_on(@bench.glass, @order.design())
  }

  // The piece joins the shelf as it was made and waits to be saved, and its pay joins the purse.
  claim if is_for_sale and not (old @shelf).has(id) {
    marks = verdict.judge(@bench.glass, @order.design())
    @shelf.pieces.last() is some(piece)
      and @shelf.pieces == old @shelf.pieces + [piece]
      and @unsaved == old @unsaved + [piece]
      and (piece.id, piece.order, piece.outline) == (id, @order, @bench.glass.outline())
      and (piece.shape, piece.walls, piece.pay) == (marks.shape, marks.walls, marks.pay)
      and @shelf.purse() == (old @shelf).purse() + marks.pay
  }

  if not @is_working() { return }
  (made, design) = (@bench.glass, @order.design())
  marks = verdict.judge(made, design)
  @sale = Sale { verdict: marks, remarks: remarks.remarks_on(made, design) }
  piece = Piece {
    id,
    order: @order,
    outline: made.outline(),
    shape: marks.shape,
    walls: marks.walls,
    pay: marks.pay,
  }

  @shelf.edit_value(stock => stock.add(piece))
  @unsaved.push(piece)
}

pub fn App.open_shelf(edit self) { @aside = :shelf(@shelf.last_position()) }

// After a save, the shelf is whatever its file holds, which may be more pieces or fewer, and
// nothing is left to save.
pub fn App.adopt_saved_shelf(edit self, take saved: Shelf) {
  // An open shelf stays open, at the same piece if that's still there, and otherwise at the last.
  claim if old @aside is some(:shelf(was)) {
    @aside is some(:shelf(now))
      and if (old @shelf).pieces.get(was) is some(piece) and @shelf.has(piece.id) {
        @shelf.pieces.get(now)?.id == piece.id
      } else {
        now == max(@shelf.pieces.size - 1, 0)
      }
  } else {
    @aside == old @aside
  }

  // So a piece is selected whenever there is one.
  claim if @aside is some(:shelf(now)) { now < @shelf.pieces.size or @shelf.pieces.is_empty() }

  if @aside is some(:shelf(selected)) { @aside = :shelf(reselect(selected, @shelf, saved)) }
  (@shelf, @unsaved, @save_problem) = (Frozen.of(saved), [], none)
}

// Returns the position that the selected piece has on the new shelf, or the last if it has gone.
fn reselect(selected: Size, before: Shelf, after: Shelf) -> Size {
  id = before.pieces.get(selected)?.id
  after.pieces.find_where(piece => piece.id == id) else after.last_position()
}
