// The shape that a floor is paved with.
import server/store
import ./grid { Square }
import ./pattern { area, Block, carrying_keeps_slot, home_square, one_block_carries, Pattern }

// A tile has one square for each slot, which is why its copies always fit together.
pub type Tile { pub readonly pattern: Pattern, pub readonly squares: List<Square> }
  claim @squares.size == area
  claim every slot, square in @squares { @pattern.slot_of(square) == slot }

pub Tile is store.Row

// The plain square that a founding hall starts with.
pub fn Tile.new(pattern: Pattern) -> Tile {
  Tile { pattern, squares: List.filled_by(area, slot => home_square(slot)) }
}

// Whether the copy for `block` lies on this square of the floor.
pub spec fn Tile.covers(self, block: Block, square: Square) -> Bool {
  any own in @squares { @pattern.carries(block, own, square) }
}

// Returns the block whose copy lies on a square of the floor.
pub fn Tile.copy_at(self, square: Square) -> Block {
  // **No gaps.** Some copy covers the square.
  claim @covers(result, square)

  // **No overlaps.** No other copy does.
  claim every other: Block {
    if @covers(other, square) { other == result }
  }

  matching = @squares[@pattern.slot_of(square)]
  block = @pattern.block_carrying(matching, square)
  prove every other: Block {
    if @covers(other, square) { other == block }
  } by {
    prove every own in @squares {
      if @pattern.carries(other, own, square) { own == matching }
    } by {
      carrying_keeps_slot(@pattern, other, own, square)
    }

    one_block_carries(@pattern, other, block, matching, square)
  }

  block
}

// **Area.** Every tile has the same number of squares, and none is counted twice.
pub proof fn area_never_changes(tile: Tile) {
  claim tile.squares.size == 36 and tile.squares.all_distinct(square => square)
}
