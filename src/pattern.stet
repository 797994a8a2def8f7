// The ways in which a tile repeats across a floor.
//
// The floor is divided into square blocks, and there's one copy of the tile for each block. That
// copy is the tile moved as the home block would have to move to land on it: turned as the pattern
// says, and then slid. Squares that those moves take to each other *match*, and share a `Slot`.
import ./grid { Square }

pub const side = 6
pub const area = side * side

pub table Pattern       | title: Str {
  slide                 | "sliding"
  half_turn             | "half turns"
  quarter_turn          | "quarter turns"
  reversed_quarter_turn | "reversed quarter turns"
}

// Each of these has a founding hall. Reversed quarter turns have none: they first come from a
// mirror, and then also from a restore or from a floor's parent.
pub const founding_patterns: [Pattern; 3] = [:slide, :half_turn, :quarter_turn]

pub data Block { column: Int, row: Int }

pub const home: Block = Block { column: 0, row: 0 }

// Numbers the squares of the home block, in reading order.
pub type Slot = Int where 0 <= it < area

// A number of quarter turns, clockwise.
pub type Turns = Int where 0 <= it < 4

pub fn home_square(slot: Slot) -> Square { Square { x: slot % side, y: slot / side } }

// Turns a square about the middle of the home block.
pub fn turned(square: Square, turns: Turns) -> Square {
  Square { x, y } = square
  match turns {
    0 => square
    1 => Square { x: side - 1 - y, y: x }
    2 => Square { x: side - 1 - x, y: side - 1 - y }
    3 => Square { x: y, y: side - 1 - x }
  }
}

// Turns a square over, left for right, about the middle of the home block.
pub fn mirrored(square: Square) -> Square { Square { ..square, x: side - 1 - square.x } }

// How the copies repeat when the whole floor is seen in a mirror.
pub table Pattern.mirrored(self) -> Pattern {
  :slide                 => :slide
  :half_turn             => :half_turn
  :quarter_turn          => :reversed_quarter_turn
  :reversed_quarter_turn => :quarter_turn
}

// Whether the two are the same, or differ only in which way their quarter turns go.
pub fn Pattern.is_like(self, other: Pattern) -> Bool {
  claim result
    == (other == self
      or (self is :quarter_turn | :reversed_quarter_turn
        and other is :quarter_turn | :reversed_quarter_turn))

  other == self or other == @mirrored()
}

// The slot that's in the same row of the home block, as far from its other side.
pub fn mirrored_slot(slot: Slot) -> Slot { slot / side * side + (side - 1 - slot % side) }

fn block_of(square: Square) -> Block {
  Block { column: square.x.floor_div(side), row: square.y.floor_div(side) }
}

fn in_block(square: Square) -> Square {
  Square { x: square.x.floor_mod(side), y: square.y.floor_mod(side) }
}

// How far the copy for a block is turned. Half turns alternate like a chessboard, and quarter turns
// make pinwheels of four, which go one way round or the other.
fn Pattern.turns(self, block: Block) -> Turns {
  match (self, block.column.floor_mod(2), block.row.floor_mod(2)) {
    (:half_turn, 1, 0) | (:half_turn, 0, 1) => 2
    (:quarter_turn, 1, 0) | (:reversed_quarter_turn, 0, 1) => 1
    (:quarter_turn, 1, 1) | (:reversed_quarter_turn, 1, 1) => 2
    (:quarter_turn, 0, 1) | (:reversed_quarter_turn, 1, 0) => 3
    else => 0
  }
}

// Whether the copy for `block` puts the tile's square `from` on the floor's square `to`.
pub spec fn Pattern.carries(self, block: Block, from: Square, to: Square) -> Bool {
  x = to.x - side * block.column
  y = to.y - side * block.row
  match @turns(block) {
    0 => x == from.x and y == from.y
    1 => x == side - 1 - from.y and y == from.x
    2 => x == side - 1 - from.x and y == side - 1 - from.y
    3 => x == from.y and y == side - 1 - from.x
  }
}

pub fn Pattern.slot_of(self, square: Square) -> Slot {
  claim @carries(block_of(square), home_square(result), square)

  at_home = turned(in_block(square), (-@turns(block_of(square))).floor_mod(4))
  at_home.y * side + at_home.x
}

// Returns the block whose copy takes one square to another that matches it.
pub fn Pattern.block_carrying(self, from: Square, to: Square) -> Block {
  proved require @slot_of(from) == @slot_of(to)

  claim @carries(result, from, to)

  turns = (@turns(block_of(to)) - @turns(block_of(from))).floor_mod(4)
  (start, end) = (block_of(turned(from, turns)), block_of(to))
  Block { column: end.column - start.column, row: end.row - start.row }
}

pub proof fn carrying_keeps_slot(pattern: Pattern, block: Block, from: Square, to: Square) {
  claim if pattern.carries(block, from, to) { pattern.slot_of(from) == pattern.slot_of(to) }

  if pattern.carries(block, from, to) {
    turns = pattern.turns(block)
    prove in_block(to) == turned(in_block(from), turns)
    prove pattern.turns(block_of(to)) == (pattern.turns(block_of(from)) + turns) % 4
  }
}

pub proof fn mirror_keeps_matches(pattern: Pattern, square: Square, image: Square) {
  require image.x == side - 1 - square.x, image.y == square.y

  claim pattern.mirrored().slot_of(image) == mirrored_slot(pattern.slot_of(square))

  (block, own) = (block_of(square), mirrored(home_square(pattern.slot_of(square))))
  opposite = Block { ..block, column: -block.column }

  // The opposite block's copy brings the image from the home block, and carrying keeps a slot.
  prove pattern.mirrored().carries(opposite, own, image)
  carrying_keeps_slot(pattern.mirrored(), opposite, own, image)
}

pub proof fn one_block_carries(pattern: Pattern, a: Block, b: Block, from: Square, to: Square) {
  claim if pattern.carries(a, from, to) and pattern.carries(b, from, to) { a == b }
}

test "the square just right of the home block's top row matches one of its corners" {
  outside = Square { x: 6, y: 0 }
  expect home_square(Pattern.slide.slot_of(outside)) == Square { x: 0, y: 0 }
  expect home_square(Pattern.half_turn.slot_of(outside)) == Square { x: 5, y: 5 }
  expect home_square(Pattern.quarter_turn.slot_of(outside)) == Square { x: 0, y: 5 }
  expect home_square(Pattern.reversed_quarter_turn.slot_of(outside)) == Square { x: 5, y: 0 }
}
