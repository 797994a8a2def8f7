// Lets tests draw the shapes that they use.
import ./grid { Square }

// The squares that have one of these marks, in reading order. A slash ends each row.
pub fn marked(sketch: Str, marks: Str) -> List<Square> {
  var squares = List<Square>()
  for y, row in sketch.split('/').list() {
    for x, mark in row.bytes {
      if marks.bytes.has(mark) { squares.push(Square { x, y }) }
    }
  }

  squares
}
