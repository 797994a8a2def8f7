// The squares of an endless floor.

// x grows to the right, and y grows downward.
pub data Square { x: Int, y: Int }

// The squares that share a side with this one. Touching at a corner doesn't count.
pub fn Square.neighbors(self) -> [Square; 4] {
  Square { x, y } = self
  [Square { x, y: y - 1 }, Square { x: x - 1, y }, Square { x: x + 1, y }, Square { x, y: y + 1 }]
}

pub fn Square.touches(self, other: Square) -> Bool {
  claim result
    == ((@x == other.x and (@y == other.y - 1 or @y == other.y + 1))
      or (@y == other.y and (@x == other.x - 1 or @x == other.x + 1)))

  (i128(@x) - other.x).abs() + (i128(@y) - other.y).abs() == 1
}

// All four edges are included.
pub data Rectangle { left: Int, top: Int, right: Int, bottom: Int }

pub fn Rectangle.has(self, square: Square) -> Bool {
  @left <= square.x <= @right and @top <= square.y <= @bottom
}

// Whether the square is inside, and not on an edge.
pub fn Rectangle.surrounds(self, square: Square) -> Bool {
  @left < square.x < @right and @top < square.y < @bottom
}

// The smallest rectangle that holds the squares, with `margin` more on each side.
pub fn Rectangle.around(squares: [Square], margin: Size) -> Rectangle {
  require not squares.is_empty()

  claim every square in squares { result.has(square) }
  claim any square in squares { result.left == square.x - margin }
  claim any square in squares { result.top == square.y - margin }
  claim any square in squares { result.right == square.x + margin }
  claim any square in squares { result.bottom == square.y + margin }

  Square { x, y } = squares[0]
  var left = x - margin, top = y - margin, right = x + margin, bottom = y + margin
  for square in squares {
    left = min(left, square.x - margin)
    top = min(top, square.y - margin)
    right = max(right, square.x + margin)
    bottom = max(bottom, square.y + margin)
  }

  Rectangle { left, top, right, bottom }
}

// In reading order.
pub fn Rectangle.squares(self) -> List<Square> {
  claim every square: Square { result.has(square) == @has(square) }

  var squares = List<Square>()
  for y in @top..@bottom + 1 {
    for x in @left..@right + 1 { squares.push(Square { x, y }) }
  }

  squares
}
