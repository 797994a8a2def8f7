// What makes one lizard the same as another, and how a lizard changes on its way to a new room.
import random
import ./anatomy
import ./grid { Rectangle, Square }
import ./pattern { turned }
import ./tile { Tile }

const squares_moved = 3

// Two shapes have the same outline if one can be slid or turned onto the other. Outlines are saved,
// so a change to how they're written would let every old lizard wake again.
pub fn outline(shape: [Square]) -> Text {
  drawings = List.filled_by(4, turns => draw(shape.map(square => turned(square, turns))))
  drawings.min() else panic("there are four drawings")
}

fn draw(shape: [Square]) -> Text {
  frame = Rectangle.around(shape, 0)
  var drawing = ""
  for square in frame.squares() {
    drawing.push(if shape.has(square) { '#' } else { '.' })
    if square.x == frame.right { drawing.push('/') }
  }

  drawing
}

spec fn count_new(tile: Tile, parent: Tile) -> Int {
  tile.squares.count(square => not parent.squares.has(square))
}

// Moves a few different squares by ordinary pushes. It aims for a shape that's one limb short of
// waking, so that the new room's visitors have something to finish.
pub fn variant(parent: Tile, seed: u64) -> Tile {
  claim result.pattern == parent.pattern
  claim if parent.is_whole() { result.is_whole() }
  claim count_new(result, parent) <= 3

  var tile = copy parent, rng = random.new(seed)
  for moved in 0..squares_moved {
    invariant tile.pattern == parent.pattern and if parent.is_whole() { tile.is_whole() }
    invariant count_new(tile, parent) <= moved

    var choices = next_steps(tile, parent)
    rng.shuffle(edit choices)
    tile = choices.min_by(distance_from_aim) else break
  }

  tile
}

// The tiles that one more push can make, without moving a square for the second time.
fn next_steps(tile: Tile, parent: Tile) -> List<Tile> {
  claim every next in result {
    next.pattern == tile.pattern
      and next.is_whole()
      and count_new(next, parent) <= count_new(tile, parent) + 1
  }

  var choices = List<Tile>()
  for square in tile.border() {
    was_moved = not parent.squares.has(tile.matching(square))
    if not was_moved {
      choices.push(tile.pushed(square) catch _ { continue })
    }
  }

  choices
}

// Smaller is better: not a lizard yet, then a whole body, and then nearly enough limbs.
fn distance_from_aim(tile: Tile) -> (Bool, Bool, Int) {
  found = anatomy.of(tile.squares)
  lacks_body = found.body.size < anatomy.min_body_size
  (found.is_lizard(), lacks_body, (found.limbs.size - (anatomy.min_limbs - 1)).abs())
}
