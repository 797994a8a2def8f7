// Finds the pieces of a shape, and its holes. A shape is any list of squares.
part shapes_lemmas

import ./grid { Rectangle, Square }

// Nothing else in the shape touches this part.
pub spec fn is_isolated(part: [Square], shape: [Square]) -> Bool {
  every inside in part {
    every other in shape {
      if inside.touches(other) { part.has(other) }
    }
  }
}

spec fn is_within(part: [Square], whole: [Square]) -> Bool {
  every square in part { whole.has(square) }
}

// However you divide the shape in two, the parts touch.
pub spec fn is_one_piece(shape: [Square]) -> Bool {
  every part: [Square] {
    if is_isolated(part, shape) and any square in shape { part.has(square) } {
      is_within(shape, part)
    }
  }
}

// Returns the squares of a shape that can be reached from `starts` without leaving it.
fn spread(shape: [Square], starts: [Square]) -> List<Square> {
  proved require is_within(starts, shape)

  claim is_within(starts, result) and is_within(result, shape) and is_isolated(result, shape)
  claim every part: [Square] {
    if is_within(starts, part) and is_isolated(part, shape) { is_within(result, part) }
  }

  var reached = copy starts, done = 0
  while done < reached.size {
    // The squares that are done have had all their neighbors added.
    invariant every at in 0..done {
      every other in shape {
        if reached[at].touches(other) { reached.has(other) }
      }
    }

    // The search never leaves an isolated part that it started in.
    invariant every part: [Square] {
      if is_within(starts, part) and is_isolated(part, shape) { is_within(reached, part) }
    }

    from = reached[done]
    found = shape.filter(square => from.touches(square) and not reached.has(square))
    reached.append(found)
    done += 1
  }

  reached
}

fn piece_at(shape: [Square], start: Square) -> List<Square> {
  proved require shape.has(start)

  claim is_isolated(result, shape)
  claim is_within(shape, result) == is_one_piece(shape)

  piece = spread(shape, [start])

  // If an isolated part leaves out the start, the whole piece is in the rest of the shape.
  prove every part: [Square] {
    if is_isolated(part, shape) and not part.has(start) {
      every square in piece { not part.has(square) }
    }
  } by {
    rest = shape.filter(square => not part.has(square))
    prove is_isolated(rest, shape) and is_within([start], rest)
  }

  piece
}

pub fn pieces(shape: [Square]) -> List<List<Square>> {
  claim result.is_empty() == shape.is_empty()
  claim every piece in result {
    is_isolated(piece, shape) and is_within(shape, piece) == is_one_piece(shape)
  }

  var found = List<List<Square>>()
  for square in shape {
    if not found.any(piece => piece.has(square)) { found.push(piece_at(shape, square)) }
  }

  found
}

// Returns the squares that aren't joined to the shape's largest piece.
pub fn cut_off(shape: [Square]) -> List<Square> {
  claim result.is_empty() == is_one_piece(shape)
  claim is_within(result, shape) and is_isolated(result, shape)

  found = pieces(shape)
  largest = found.max_by(piece => piece.size) else return []
  shape.filter(square => not largest.has(square))
}

spec fn has_at(squares: [Square], x: Int, y: Int) -> Bool {
  any square in squares { square.x == x and square.y == y }
}

spec fn is_hemmed_in(at: Square, pocket: [Square], shape: [Square]) -> Bool {
  (has_at(pocket, at.x - 1, at.y) or has_at(shape, at.x - 1, at.y))
    and (has_at(pocket, at.x + 1, at.y) or has_at(shape, at.x + 1, at.y))
    and (has_at(pocket, at.x, at.y - 1) or has_at(shape, at.x, at.y - 1))
    and (has_at(pocket, at.x, at.y + 1) or has_at(shape, at.x, at.y + 1))
}

// The pocket isn't part of the shape, and any step out of it would land on the shape.
pub spec fn is_walled_in(pocket: [Square], shape: [Square]) -> Bool {
  every at in pocket { not shape.has(at) and is_hemmed_in(at, pocket, shape) }
}

pub spec fn has_no_holes(shape: [Square]) -> Bool {
  every pocket: [Square] {
    if is_walled_in(pocket, shape) { pocket.is_empty() }
  }
}

// Returns the squares of all the shape's holes.
pub fn enclosed(shape: [Square]) -> List<Square> {
  require not shape.is_empty()

  claim result.is_empty() == has_no_holes(shape)
  claim is_walled_in(result, shape)

  frame = Rectangle.around(shape, 0)
  gaps = gaps_in(frame, shape)
  edge = gaps.filter(square => not frame.surrounds(square))
  open = spread(gaps, edge)
  holes = gaps.filter(square => not open.has(square))

  proof unreached_gaps_are_walled_in(shape, frame, gaps, open, holes)

  // The spread from the frame's edge never gets into a pocket.
  prove every pocket: [Square] {
    if is_walled_in(pocket, shape) { is_within(pocket, holes) }
  } by {
    pocket_is_surrounded(pocket, shape, frame)
    rest = gaps.filter(square => not pocket.has(square))
    rest_is_isolated(pocket, shape, gaps)
    prove is_within(edge, rest)
    prove every at in pocket { holes.has(at) } by {
      prove frame.has(at) and not shape.has(at)
      prove not rest.has(at)
    }
  }

  prove every pocket: [Square] {
    if is_walled_in(pocket, shape) and pocket.size > 0 { holes.has(pocket[0]) }
  }

  holes
}

fn gaps_in(frame: Rectangle, shape: [Square]) -> List<Square> {
  claim every square: Square {
    result.has(square) == (frame.has(square) and not shape.has(square))
  }

  frame.squares().filter(square => not shape.has(square))
}
