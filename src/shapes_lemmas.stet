// The lemmas that show that the searches find just a shape's pieces, and just its holes.
part of shapes

// ## Pieces

pub proof fn wholly_in_or_out(piece: [Square], part: [Square], shape: [Square]) {
  require is_one_piece(piece), is_within(piece, shape), is_isolated(part, shape)

  claim is_within(piece, part) or every square in piece { not part.has(square) }
}

proof fn order_keeps_one_piece(piece: [Square], reordered: [Square]) {
  require is_one_piece(piece), is_within(piece, reordered), is_within(reordered, piece)

  claim is_one_piece(reordered)
}

// If it fell in two, the side that has the start would be a smaller isolated part.
proof fn least_isolated_part_is_one_piece(least: [Square], shape: [Square], start: Square) {
  require least.has(start), is_isolated(least, shape)
  require every part: [Square] {
    if is_within([start], part) and is_isolated(part, shape) { is_within(least, part) }
  }

  claim is_one_piece(least)

  prove every part: [Square] {
    if is_isolated(part, least) and any square in least { part.has(square) } {
      is_within(least, part)
    }
  } by {
    side = least.filter(square => part.has(square) == part.has(start))
    prove is_isolated(side, shape)
  }
}

// ## Holes

proof fn unreached_gaps_are_walled_in(
  shape: [Square],
  frame: Rectangle,
  gaps: [Square],
  open: [Square],
  holes: [Square],
) {
  require every at: Square { gaps.has(at) == (frame.has(at) and not shape.has(at)) }
  require every at in gaps { frame.surrounds(at) or open.has(at) }
  require is_isolated(open, gaps), holes == gaps.filter(square => not open.has(square))

  claim is_walled_in(holes, shape)

  prove every at in holes { is_hemmed_in(at, holes, shape) } by {
    hemmed_in_by_neighbors(at, holes, shape, frame)
  }
}

proof fn hemmed_in_by_neighbors(at: Square, pocket: [Square], shape: [Square], frame: Rectangle) {
  require frame.surrounds(at)
  require every next: Square {
    if at.touches(next) { pocket.has(next) or shape.has(next) }
  }

  claim is_hemmed_in(at, pocket, shape)

  [up, left, right, down] = at.neighbors()

  // These are the squares that `has_at` asks for.
  prove (pocket.has(up) or shape.has(up))
    and (pocket.has(left) or shape.has(left))
    and (pocket.has(right) or shape.has(right))
    and (pocket.has(down) or shape.has(down))
}

proof fn rest_is_isolated(pocket: [Square], shape: [Square], gaps: [Square]) {
  require is_walled_in(pocket, shape), every gap in gaps { not shape.has(gap) }

  claim is_isolated(gaps.filter(square => not pocket.has(square)), gaps)
}

// In each direction, the shape goes on past the pocket's furthest square.
pub proof fn pocket_is_surrounded(pocket: [Square], shape: [Square], frame: Rectangle) {
  require is_walled_in(pocket, shape), every square in shape { frame.has(square) }

  claim every at in pocket { frame.surrounds(at) }

  if pocket.min_by(at => at.x) is some(furthest) { prove frame.left < furthest.x }
  if pocket.max_by(at => at.x) is some(furthest) { prove furthest.x < frame.right }
  if pocket.min_by(at => at.y) is some(furthest) { prove frame.top < furthest.y }
  if pocket.max_by(at => at.y) is some(furthest) { prove furthest.y < frame.bottom }
}

// ## Mirrors

// A split or a hole in the image would be one in the shape too.
pub proof fn mirror_keeps_whole(image: [Square], shape: [Square]) {
  require is_mirror_image(image, shape)

  claim if is_one_piece(shape) { is_one_piece(image) }
  claim if has_no_holes(shape) { has_no_holes(image) }

  prove every part: [Square] {
    if is_one_piece(shape)
        and is_isolated(part, image)
        and any square in image { part.has(square) } {
      is_within(image, part)
    }
  } by {
    back = shape.filter(at => has_at(part, 5 - at.x, at.y))
    prove is_isolated(back, shape)
  }

  prove every pocket: [Square] {
    if has_no_holes(shape) and is_walled_in(pocket, image) { pocket.is_empty() }
  } by {
    // The pocket is within the image's bounds, so its own mirror image doesn't overflow.
    frame = Rectangle {
      left: 5 - Int.max_value(),
      top: Int.min_value(),
      right: Int.max_value(),
      bottom: Int.max_value(),
    }

    pocket_is_surrounded(pocket, image, frame)
    back = pocket.map(at => Square { x: 5 - at.x, y: at.y })
    prove is_walled_in(back, shape)
  }
}
