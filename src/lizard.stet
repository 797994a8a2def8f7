// What makes one lizard the same as another, and how a lizard changes on its way to a new room.
import random
import ./anatomy
import ./grid { Rectangle }
import ./pattern { turned }
import ./tile { Tile }

const squares_moved = 3

// Two tiles have the same outline if one can be slid or turned onto the other.
pub fn outline(tile: Tile) -> Text {
  drawings = List.filled_by(4, turns => {
    shape = tile.squares.map(square => turned(square, turns))
    frame = Rectangle.around(shape, 0)
    var drawing = ""
    for square in frame.squares() {
      drawing.push(if shape.has(square) { '#' } else { '.' })
      if square.x == frame.right { drawing.push('/') }
    }

    drawing
  })

  drawings.min() else panic("there are four drawings")
}

// Moves a few different squares by ordinary pushes. It aims for a shape that's one limb short of
// waking, so that the new room's visitors have something to finish.
pub fn variant(parent: Tile, seed: u64) -> Tile {
  claim result.pattern == parent.pattern

  var tile = copy parent, rng = random.new(seed)
  for _ in 0..squares_moved {
    var choices = List<Tile>()
    for square in tile.border() {
      was_moved = not parent.squares.has(tile.matching(square))
      if not was_moved {
        choices.push(tile.pushed(square) catch _ { continue })
      }
    }

    rng.shuffle(edit choices)
    tile = choices.min_by(distance_from_aim) else break
  }

  tile
}

// Smaller is better: not a lizard yet, then a whole body, and then nearly enough limbs.
fn distance_from_aim(tile: Tile) -> (Bool, Bool, Int) {
  found = anatomy.of(tile.squares)
  lacks_body = found.body.size < anatomy.min_body_size
  (found.is_lizard(), lacks_body, (found.limbs.size - (anatomy.min_limbs - 1)).abs())
}
