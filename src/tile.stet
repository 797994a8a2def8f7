// The shape that a floor is paved with.
import server/store
import ./grid { Rectangle, Square }
import ./pattern {
  area, Block, carrying_keeps_slot, home_square, mirrored, mirrored_slot, mirror_keeps_matches,
  one_block_carries, Pattern, side,
}
import ./shapes {
  are_same_squares, has_every_hole, has_no_holes, has_no_repeats, is_cut_off, is_isolated,
  is_mirror_image, is_one_piece, is_walled_in, is_within,
}

// A tile has one square for each slot, which is why its copies always fit together.
pub type Tile { pub readonly pattern: Pattern, pub readonly squares: List<Square> }
  claim @squares.size == area
  claim every slot, square in @squares { @pattern.slot_of(square) == slot }

pub Tile is store.Row

// This is true of every tile that's made or saved. As a claim on the type, it would have to be
// tested for each floor whenever the server starts.
pub spec fn Tile.is_whole(self) -> Bool { is_one_piece(@squares) and has_no_holes(@squares) }

// The plain square that a founding hall starts with.
pub fn Tile.new(pattern: Pattern) -> Tile {
  claim result.is_whole() and result.pattern == pattern

  squares = List.filled_by(area, slot => home_square(slot))
  proof home_block_is_whole(squares)
  Tile { pattern, squares }
}

// Whether the copy for `block` lies on this square of the floor.
pub spec fn Tile.covers(self, block: Block, square: Square) -> Bool {
  any own in @squares { @pattern.carries(block, own, square) }
}

// Returns the block whose copy lies on a square of the floor.
pub fn Tile.copy_at(self, square: Square) -> Block {
  // **No gaps.** Some copy covers the square.
  claim @covers(result, square)

  // **No overlaps.** No other copy does.
  claim every other: Block {
    if @covers(other, square) { other == result }
  }

  matching = @matching(square)
  block = @pattern.block_carrying(matching, square)
  prove every other: Block {
    if @covers(other, square) { other == block }
  } by {
    prove every own in @squares {
      if @pattern.carries(other, own, square) { own == matching }
    } by {
      carrying_keeps_slot(@pattern, other, own, square)
    }

    // Only one copy takes the matching square there.
    one_block_carries(@pattern, other, block, matching, square)
  }

  block
}

// What a push would have taken, the shape that it would have left, and the squares at fault.
pub data Damage {
  taken: Square,
  shape: List<Square>,
  cut_off: List<Square>,
  enclosed: List<Square>,
}

pub type Refusal = already_in_tile | would_break(Damage)

// Returns the tile's own square that matches one on the floor.
pub fn Tile.matching(self, square: Square) -> Square {
  claim @squares.has(result) and @pattern.slot_of(result) == @pattern.slot_of(square)

  @squares[@pattern.slot_of(square)]
}

// This square was there before and is gone after, and that's true of no other.
pub spec fn is_only_loss(taken: Square, before: [Square], after: [Square]) -> Bool {
  before.has(taken) and every square in before { after.has(square) == (square != taken) }
}

// The shape that a push would leave, whether or not it's allowed.
pub fn Tile.shape_with(self, square: Square) -> List<Square> {
  claim result == @squares.with_item_at(@pattern.slot_of(square), square)
  claim has_no_repeats(result)

  var squares = copy @squares
  squares[@pattern.slot_of(square)] = square
  squares
}

// Returns the tile with a square pushed out. A neighboring copy gives up that square, and so every
// copy gives up the matching one.
pub fn Tile.pushed(self, square: Square) -> Tile fails Refusal {
  spec swapped = @squares.with_item_at(@pattern.slot_of(square), square)

  // **Refusals.** A new square is refused exactly when it would split the tile or enclose a hole.
  claim succeeds == (not @squares.has(square) and is_one_piece(swapped) and has_no_holes(swapped))
  claim if succeeds {
    result.squares == swapped and result.pattern == @pattern and result.is_whole()
  }

  claim (fails Refusal.already_in_tile) == @squares.has(square)

  // **The squares at fault.** A refusal names the square that the push would have taken. It marks
  // all but the largest piece, and just the squares of the holes.
  claim if fails Refusal.would_break(damage) {
    damage.shape == swapped
      and is_only_loss(damage.taken, @squares, swapped)
      and is_cut_off(damage.cut_off, swapped)
      and is_walled_in(damage.enclosed, swapped)
      and has_every_hole(damage.enclosed, swapped)
  }

  // **One for one.** The tile gains that square, and loses only the matching one.
  claim if succeeds {
    every at: Square {
      result.squares.has(at) == (at == square or (@squares.has(at) and at != @matching(square)))
    }
  }

  if @squares.has(square) { fail Refusal.already_in_tile }

  squares = @shape_with(square)
  (cut_off, enclosed) = (shapes.cut_off(squares), shapes.enclosed(squares))
  if not cut_off.is_empty() or not enclosed.is_empty() {
    fail Refusal.would_break(Damage { taken: @matching(square), shape: squares, cut_off, enclosed })
  }

  Tile { pattern: @pattern, squares }
}

// Returns the tile turned over, left for right. Its pattern turns over with it, since a mirror
// image seldom fits the pinwheels that the tile grew in.
pub fn Tile.mirrored(self) -> Tile {
  claim is_mirror_image(result.squares, @squares) and result.pattern == @pattern.mirrored()
  claim if @is_whole() { result.is_whole() }

  squares = List.filled_by(area, slot => mirrored(@squares[mirrored_slot(slot)]))
  prove every slot, square in squares { @pattern.mirrored().slot_of(square) == slot } by {
    mirror_keeps_matches(@pattern, @squares[mirrored_slot(slot)], square)
  }

  proof shapes.mirror_keeps_whole(squares, @squares)
  Tile { pattern: @pattern.mirrored(), squares }
}

// The order of a tile's squares depends on its pattern, so the lists can't just be compared.
pub fn Tile.has_same_squares(self, other: Tile) -> Bool {
  claim result == are_same_squares(@squares, other.squares)

  prove if is_within(@squares, other.squares) { is_within(other.squares, @squares) } by {
    pigeonhole(@squares, square => square, other.squares)
  }

  @squares.all(square => other.squares.has(square))
}

// The squares beside the tile, which are the only ones worth pushing.
pub fn Tile.border(self) -> List<Square> {
  claim every square: Square {
    if not @squares.has(square) and any own in @squares { square.touches(own) } {
      result.has(square)
    }
  }

  var beside = Set<Square>()
  for done, own in @squares {
    invariant every square: Square {
      every at in 0..done {
        if square.touches(@squares[at]) { beside.has(square) }
      }
    }

    beside.extend(own.neighbors())
  }

  beside.keys().filter(square => not @squares.has(square))
}

// A square that isn't beside the tile would be a piece by itself.
pub proof fn push_is_beside(tile: Tile, square: Square) {
  spec slot = tile.pattern.slot_of(square)
  spec swapped = tile.squares.with_item_at(slot, square)

  claim if is_one_piece(swapped) {
    any own in tile.squares { square.touches(own) }
  }

  if not any own in tile.squares { square.touches(own) } { prove is_isolated([square], swapped) }
}

// **Matching.** The square that a push takes is the one that the neighboring copy had there.
pub proof fn push_takes_from_neighbor(tile: Tile, square: Square) {
  claim tile.pattern.carries(tile.copy_at(square), tile.matching(square), square)
}

// **Mirroring twice.** A second mirror is refused no more than the first, and gives back the same
// tile.
pub proof fn mirror_undoes_itself(tile: Tile) {
  claim tile.mirrored().mirrored() == tile
  claim is_mirror_image(tile.mirrored().squares, tile.mirrored().squares)
    == is_mirror_image(tile.squares, tile.squares)
}

// **The copies follow.** After a mirror, the whole floor is the mirror image of what it was.
pub proof fn copies_follow_mirror(tile: Tile, block: Block, square: Square) {
  require tile.covers(block, square)

  claim if tile.mirrored() returns image and mirrored(square) returns opposite {
    image.covers(Block { ..block, column: -block.column }, opposite)
  }
}

// **Area.** Every tile has the same number of squares, and none is counted twice.
pub proof fn area_never_changes(tile: Tile) {
  claim tile.squares.size == 36 and tile.squares.all_distinct(square => square)
}

proof fn home_block_is_whole(squares: [Square]) {
  require squares.size == area, every slot, square in squares { square == home_square(slot) }

  claim is_one_piece(squares) and has_no_holes(squares)

  // Each square but the first touches an earlier one.
  prove every part: [Square] {
    if is_isolated(part, squares) {
      every slot in 0..area { part.has(squares[slot]) == part.has(squares[0]) }
    }
  } by {
    prove every slot in 0..area { part.has(squares[slot]) == part.has(squares[0]) } by {
      if slot > 0 {
        earlier = squares[if slot < side { slot - 1 } else { slot - side }]
        prove earlier.touches(squares[slot]) and squares[slot].touches(earlier)
      }
    }
  }

  // A hole would be inside the block, which is full.
  block = Rectangle { left: 0, top: 0, right: side - 1, bottom: side - 1 }
  prove every pocket: [Square] {
    if is_walled_in(pocket, squares) { pocket.is_empty() }
  } by {
    shapes.pocket_is_surrounded(pocket, squares, block)
    if pocket.size > 0 { prove squares[pocket[0].y * side + pocket[0].x] == pocket[0] }
  }
}
