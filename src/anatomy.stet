// Decides whether a shape is a well-formed lizard.
import ./grid { Square }
import ./shapes

pub const min_body_size = 12
pub const min_limbs = 5  // four legs and a tail
pub const min_limb_size = 3

// A square is thick if it's part of a solid two by two, and narrow otherwise. The body is the
// largest piece of thick squares. A limb is a large enough piece of narrow ones with a free end, so
// a neck between two thick parts isn't one.
pub data Anatomy { body: List<Square>, limbs: List<List<Square>> }

pub fn of(shape: [Square]) -> Anatomy {
  thick = shape.filter(square => is_thick(shape, square))
  narrow = shape.filter(square => not thick.has(square))
  lumps = shapes.pieces(thick)
  Anatomy {
    body: lumps.max_by(lump => lump.size) else [],
    limbs: shapes.pieces(narrow).filter(piece => {
      piece.size >= min_limb_size and piece.any(square => is_tip(shape, square))
    }),
  }
}

pub fn Anatomy.is_lizard(self) -> Bool { @body.size >= min_body_size and @limbs.size >= min_limbs }

fn is_thick(shape: [Square], square: Square) -> Bool {
  [(-1, -1), (-1, 1), (1, -1), (1, 1)].any(((across, down)) => {
    (x, y) = (square.x + across, square.y + down)
    shape.has(Square { x, y })
      and shape.has(Square { ..square, x })
      and shape.has(Square { ..square, y })
  })
}

fn is_tip(shape: [Square], square: Square) -> Bool {
  shape.count(other => square.touches(other)) == 1
}
