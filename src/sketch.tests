// Lets tests make the shapes that they use, and judge shapes without the program's help.
import graph
import random
import ./grid { Square }
import ./pattern { Pattern }
import ./tile { Tile }
import ./view

// The squares that have one of these marks, in reading order. A slash ends each row.
pub fn marked(sketch: Str, marks: Str) -> List<Square> {
  var squares = List<Square>()
  for y, row in sketch.split('/').list() {
    for x, mark in row.bytes {
      if marks.bytes.has(mark) { squares.push(Square { x, y }) }
    }
  }

  squares
}

pub fn named(tile: Tile, label: Str) -> Square {
  view.find(tile.squares, label) else panic("the label isn't in view")
}

pub fn after_pushes(pattern: Pattern, labels: Str) -> Tile {
  var tile = Tile(pattern)
  for label in labels.words() { tile = tile.pushed(named(tile, label)) }
  tile
}

// A tile after some random pushes, of which any may have been refused.
pub fn wandered(pattern: Pattern, seed: u16, pushes: Int) -> Tile {
  var tile = Tile(pattern), rng = random.new(seed)
  for _ in 0..pushes {
    square = rng.choice(tile.border()) else panic("a tile has a border")
    tile = tile.pushed(square) catch _ { continue }
  }

  tile
}

// The last of these pushes turns the plain square into a lizard.
pub table pushes_to_lizard(pattern: Pattern) -> Str {
  :slide                 => "q8 r8 s8 q10 r10 s10 p6 p5 o5"
  :half_turn             => "m6 m5 q11 o6 q9 l13 j10 j8 i8"
  :quarter_turn          => "o6 o5 o4 m6 m5 m4 j8"
  :reversed_quarter_turn => "l6 l5 l4 n6 n5 n4 q8"
}

// Tries each way of turning one shape and sliding it onto the other.
pub fn is_same_shape(shape: [Square], other: [Square]) -> Bool {
  if shape.size != other.size { return false }
  var spun = copy shape
  for _ in 0..4 {
    spun = spun.map(at => Square { x: -at.y, y: at.x })
    for target in other {
      (across, down) = (target.x - spun[0].x, target.y - spun[0].y)
      if spun.all(at => other.has(Square { x: at.x + across, y: at.y + down })) { return true }
    }
  }

  false
}

// Judges a shape by other means. One piece has no holes if its squares, less the sides that they
// share, plus the corners that four of them share, come to one. That's Euler's formula.
pub fn is_sound(shape: Set<Square>) -> Bool {
  reached = graph.reachable([shape.key_at(0)], at => {
    [(0, 1), (1, 0), (0, -1), (-1, 0)]
      .map(((x, y)) => Square { x: at.x + x, y: at.y + y })
      .filter(next => shape.has(next))
  })

  var euler = shape.size
  for Square { x, y } in shape {
    (right, below) = (shape.has(Square { x: x + 1, y }), shape.has(Square { x, y: y + 1 }))
    euler += Int(right and below and shape.has(Square { x: x + 1, y: y + 1 }))
      - Int(right)
      - Int(below)
  }

  reached.size == shape.size and euler == 1
}
