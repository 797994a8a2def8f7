// Decides whether a shape is a well-formed lizard.
part anatomy_lemmas

import ./grid { Square }
import ./shapes {
  are_apart, has_at, has_no_repeats, is_largest_piece, is_one_piece, is_piece_of, is_within,
}

pub const min_body_size = 12
pub const min_limbs = 5  // four legs and a tail
pub const min_limb_size = 3

// ## The rules
// These repeat the numbers in NOTES.md, so that a slip in a constant can't change them too.

spec fn is_in_two_by_two(shape: [Square], square: Square) -> Bool {
  is_solid_from(shape, square.x, square.y)
    or is_solid_from(shape, square.x - 1, square.y)
    or is_solid_from(shape, square.x, square.y - 1)
    or is_solid_from(shape, square.x - 1, square.y - 1)
}

spec fn is_solid_from(shape: [Square], left: Int, top: Int) -> Bool {
  has_at(shape, left, top)
    and has_at(shape, left + 1, top)
    and has_at(shape, left, top + 1)
    and has_at(shape, left + 1, top + 1)
}

spec fn thick_part(shape: [Square]) -> [Square] {
  shape.filter(square => is_in_two_by_two(shape, square))
}

spec fn narrow_part(shape: [Square]) -> [Square] {
  shape.filter(square => not is_in_two_by_two(shape, square))
}

spec fn is_full_body(part: [Square], shape: [Square]) -> Bool {
  is_within(part, thick_part(shape))
    and is_one_piece(part)
    and has_no_repeats(part)
    and part.size >= 12
}

// A limb has a free end, so a neck between two thick parts isn't one.
spec fn is_limb(part: [Square], shape: [Square]) -> Bool {
  is_piece_of(part, narrow_part(shape))
    and has_no_repeats(part)
    and part.size >= 3
    and any end in part { is_free_end(shape, end) }
}

spec fn is_free_end(shape: [Square], end: Square) -> Bool {
  shape.count(other => end.touches(other)) == 1
}

spec fn are_limbs(parts: [List<Square>], shape: [Square]) -> Bool {
  are_apart(parts) and every part in parts { is_limb(part, shape) }
}

spec fn has_every_limb(parts: [List<Square>], shape: [Square]) -> Bool {
  every limb: [Square] {
    if is_limb(limb, shape) {
      any part in parts { is_within(limb, part) }
    }
  }
}

pub spec fn is_well_formed(shape: [Square]) -> Bool {
  (any body: [Square] { is_full_body(body, shape) })
    and any limbs: [List<Square>] { are_limbs(limbs, shape) and limbs.size >= 5 }
}

// It has a body and four limbs, and no more.
pub spec fn is_one_limb_short(shape: [Square]) -> Bool {
  (any body: [Square] { is_full_body(body, shape) })
    and (any limbs: [List<Square>] { are_limbs(limbs, shape) and limbs.size >= 4 })
    and not is_well_formed(shape)
}

// ## Applying them

pub data Anatomy { body: List<Square>, limbs: List<List<Square>> }

pub fn of(shape: [Square]) -> Anatomy {
  proved require has_no_repeats(shape)

  // **Body and limbs.** The body is the largest thick piece, and each limb is listed once.
  claim is_largest_piece(result.body, thick_part(shape))
  claim are_limbs(result.limbs, shape) and has_every_limb(result.limbs, shape)
  claim result.is_lizard() == is_well_formed(shape)
  claim result.is_one_limb_short() == is_one_limb_short(shape)

  thick = shape.filter(square => is_thick(shape, square))
  narrow = shape.filter(square => not thick.has(square))
  prove thick == thick_part(shape)
  prove every square in shape { thick.has(square) == is_in_two_by_two(shape, square) }
  prove narrow == narrow_part(shape)
  (body, limbs) = (shapes.largest_piece(thick), limbs_among(narrow, shape))
  proof counts_decide(shape, body, limbs)
  Anatomy { body, limbs }
}

pub fn Anatomy.is_lizard(self) -> Bool { @body.size >= min_body_size and @limbs.size >= min_limbs }

pub fn Anatomy.is_one_limb_short(self) -> Bool {
  @body.size >= min_body_size and @limbs.size == min_limbs - 1
}

fn limbs_among(narrow: [Square], shape: [Square]) -> List<List<Square>> {
  proved require narrow == narrow_part(shape) and has_no_repeats(narrow)

  claim are_limbs(result, shape) and has_every_limb(result, shape)

  pieces = shapes.pieces(narrow)
  limbs = pieces.filter(piece => {
    piece.size >= min_limb_size and piece.any(square => is_tip(shape, square))
  })

  prove every limb: [Square] {
    if is_limb(limb, shape) {
      any part in limbs { is_within(limb, part) }
    }
  } by {
    prove every piece in pieces {
      if piece.has(limb[0]) { is_within(limb, piece) and limbs.has(piece) }
    } by {
      shapes.wholly_in_or_out(limb, piece, narrow)
      pigeonhole(limb, square => square, piece)
      prove any end in piece { is_free_end(shape, end) }
    }
  }

  limbs
}

fn is_thick(shape: [Square], square: Square) -> Bool {
  proved require shape.has(square)

  claim result == is_in_two_by_two(shape, square)

  [(-1, -1), (-1, 1), (1, -1), (1, 1)].any(((across, down)) => {
    (x, y) = (square.x + across, square.y + down)
    shape.has(Square { x, y })
      and shape.has(Square { ..square, x })
      and shape.has(Square { ..square, y })
  })
}

fn is_tip(shape: [Square], square: Square) -> Bool {
  claim result == is_free_end(shape, square)

  shape.count(other => square.touches(other)) == 1
}
