// Finds the pieces of a shape, and its holes. A shape is any list of squares.
part shapes_lemmas

import ./grid { Rectangle, Square }

// Nothing else in the shape touches this part.
pub spec fn is_isolated(part: [Square], shape: [Square]) -> Bool {
  every inside in part {
    every other in shape {
      if inside.touches(other) { part.has(other) }
    }
  }
}

pub spec fn is_within(part: [Square], whole: [Square]) -> Bool {
  every square in part { whole.has(square) }
}

pub spec fn are_same_squares(a: [Square], b: [Square]) -> Bool {
  is_within(a, b) and is_within(b, a)
}

// However you divide the shape in two, the parts touch.
pub spec fn is_one_piece(shape: [Square]) -> Bool {
  every part: [Square] {
    if is_isolated(part, shape) and any square in shape { part.has(square) } {
      is_within(shape, part)
    }
  }
}

// A part that holds together, and touches nothing else in the shape.
pub spec fn is_piece_of(part: [Square], shape: [Square]) -> Bool {
  is_within(part, shape) and is_one_piece(part) and is_isolated(part, shape)
}

// The size of such a list is its area.
pub spec fn has_no_repeats(squares: [Square]) -> Bool { squares.all_distinct(square => square) }

pub spec fn is_largest_piece(part: [Square], shape: [Square]) -> Bool {
  is_piece_of(part, shape) and has_no_repeats(part) and every other: [Square] {
    if is_within(other, shape) and is_one_piece(other) and has_no_repeats(other) {
      other.size <= part.size
    }
  }
}

// No square is in two of the parts.
pub spec fn are_apart(parts: [List<Square>]) -> Bool {
  every later in 0..parts.size {
    every earlier in 0..later {
      every square in parts[later] { not parts[earlier].has(square) }
    }
  }
}

// Returns the squares of a shape that can be reached from `starts` without leaving it.
fn spread(shape: [Square], starts: [Square]) -> List<Square> {
  proved require is_within(starts, shape)

  claim is_within(starts, result) and is_within(result, shape) and is_isolated(result, shape)
  claim every part: [Square] {
    if is_within(starts, part) and is_isolated(part, shape) { is_within(result, part) }
  }

  claim if has_no_repeats(shape) and has_no_repeats(starts) { has_no_repeats(result) }

  var reached = copy starts, done = 0
  while done < reached.size {
    // The squares that are done have had all their neighbors added.
    invariant every at in 0..done {
      every other in shape {
        if reached[at].touches(other) { reached.has(other) }
      }
    }

    // The search never leaves an isolated part that it started in.
    invariant every part: [Square] {
      if is_within(starts, part) and is_isolated(part, shape) { is_within(reached, part) }
    }

    from = reached[done]
    found = shape.filter(square => from.touches(square) and not reached.has(square))
    reached.append(found)
    done += 1
  }

  reached
}

fn piece_at(shape: [Square], start: Square) -> List<Square> {
  proved require shape.has(start)

  claim result.has(start) and is_piece_of(result, shape)
  claim if has_no_repeats(shape) { has_no_repeats(result) }

  piece = spread(shape, [start])
  proof least_isolated_part_is_one_piece(piece, shape, start)
  piece
}

pub fn pieces(shape: [Square]) -> List<List<Square>> {
  claim every piece in result { not piece.is_empty() and is_piece_of(piece, shape) }
  claim if has_no_repeats(shape) {
    every piece in result { has_no_repeats(piece) }
  }

  // Each square is in just one of them.
  claim are_apart(result)
  claim every square in shape {
    any piece in result { piece.has(square) }
  }

  var found = List<List<Square>>()
  for square in shape {
    if not found.any(piece => piece.has(square)) { found.push(piece_at(shape, square)) }
  }

  found
}

pub fn largest_piece(shape: [Square]) -> List<Square> {
  claim is_piece_of(result, shape) and result.is_empty() == shape.is_empty()
  claim if has_no_repeats(shape) { is_largest_piece(result, shape) }

  found = pieces(shape)
  largest = found.max_by(piece => piece.size) else return []

  // Any part that holds together lies within one of the pieces.
  prove every other: [Square] {
    if is_within(other, shape) and is_one_piece(other) and has_no_repeats(other) {
      other.size <= largest.size
    }
  } by {
    if other.size > 0 {
      prove every piece in found {
        if piece.has(other[0]) { other.size <= piece.size }
      } by {
        pigeonhole(other, square => square, piece)
      }
    }
  }

  largest
}

// The marked squares are all of the shape but its largest piece, or but one of the largest in a
// tie.
pub spec fn is_cut_off(marked: [Square], shape: [Square]) -> Bool {
  is_within(marked, shape)
    and is_largest_piece(shape.filter(square => not marked.has(square)), shape)
}

// Returns the squares that aren't joined to the shape's largest piece.
pub fn cut_off(shape: [Square]) -> List<Square> {
  claim result.is_empty() == is_one_piece(shape)
  claim is_within(result, shape) and is_isolated(result, shape)
  claim if has_no_repeats(shape) { is_cut_off(result, shape) }

  largest = largest_piece(shape)
  marked = shape.filter(square => not largest.has(square))
  prove if is_one_piece(shape) and shape.size > 0 {
    shape.has(largest[0]) and is_within(shape, largest)
  }

  prove if has_no_repeats(shape) { is_cut_off(marked, shape) } by {
    kept = shape.filter(square => not marked.has(square))
    order_keeps_one_piece(largest, kept)
    pigeonhole(largest, square => square, kept)
    prove has_no_repeats(kept)
    prove is_isolated(kept, shape)
  }

  marked
}

pub spec fn has_at(squares: [Square], x: Int, y: Int) -> Bool {
  any square in squares { square.x == x and square.y == y }
}

// Each square of one has a partner in the other: in the same row, and as far to the other side of
// the line between columns m and n, where x is 2 and 3.
pub spec fn is_mirror_image(image: [Square], shape: [Square]) -> Bool {
  (every at in shape { has_at(image, 5 - at.x, at.y) })
    and every at in image { has_at(shape, 5 - at.x, at.y) }
}

spec fn is_hemmed_in(at: Square, pocket: [Square], shape: [Square]) -> Bool {
  (has_at(pocket, at.x - 1, at.y) or has_at(shape, at.x - 1, at.y))
    and (has_at(pocket, at.x + 1, at.y) or has_at(shape, at.x + 1, at.y))
    and (has_at(pocket, at.x, at.y - 1) or has_at(shape, at.x, at.y - 1))
    and (has_at(pocket, at.x, at.y + 1) or has_at(shape, at.x, at.y + 1))
}

// The pocket isn't part of the shape, and any step out of it would land on the shape.
pub spec fn is_walled_in(pocket: [Square], shape: [Square]) -> Bool {
  every at in pocket { not shape.has(at) and is_hemmed_in(at, pocket, shape) }
}

pub spec fn has_no_holes(shape: [Square]) -> Bool {
  every pocket: [Square] {
    if is_walled_in(pocket, shape) { pocket.is_empty() }
  }
}

pub spec fn has_every_hole(marked: [Square], shape: [Square]) -> Bool {
  every pocket: [Square] {
    if is_walled_in(pocket, shape) { is_within(pocket, marked) }
  }
}

// Returns the squares of all the shape's holes.
pub fn enclosed(shape: [Square]) -> List<Square> {
  require not shape.is_empty()

  claim result.is_empty() == has_no_holes(shape)
  claim is_walled_in(result, shape) and has_every_hole(result, shape)

  frame = Rectangle.around(shape, 0)
  gaps = gaps_in(frame, shape)
  edge = gaps.filter(square => not frame.surrounds(square))
  open = spread(gaps, edge)
  holes = gaps.filter(square => not open.has(square))

  proof unreached_gaps_are_walled_in(shape, frame, gaps, open, holes)

  // The spread from the frame's edge never gets into a pocket.
  prove every pocket: [Square] {
    if is_walled_in(pocket, shape) { is_within(pocket, holes) }
  } by {
    pocket_is_surrounded(pocket, shape, frame)
    rest = gaps.filter(square => not pocket.has(square))
    rest_is_isolated(pocket, shape, gaps)
    prove is_within(edge, rest)
    prove every at in pocket { holes.has(at) } by {
      prove frame.has(at) and not shape.has(at)
      prove not rest.has(at)
    }
  }

  prove every pocket: [Square] {
    if is_walled_in(pocket, shape) and pocket.size > 0 { holes.has(pocket[0]) }
  }

  holes
}

fn gaps_in(frame: Rectangle, shape: [Square]) -> List<Square> {
  claim every square: Square {
    result.has(square) == (frame.has(square) and not shape.has(square))
  }

  frame.squares().filter(square => not shape.has(square))
}
