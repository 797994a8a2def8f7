import graph
import ./pattern { Pattern, turned, Turns }
import ./sketch { after_pushes, marked, pushes_to_lizard, wandered }

// In a sketch, # is the body, @ is a limb, and + is any other part of the shape.
fn examined(drawn: Str) -> Anatomy {
  found = of(marked(drawn, "#@+"))
  expect Set.of(found.body) == Set.of(marked(drawn, "#"))
  expect Set.of(found.limbs.flat_map(limb => limb)) == Set.of(marked(drawn, "@"))
  found
}

test "a body of twelve squares with five limbs is a lizard" {
  expect examined("@@..@@/.@..@/.####/.####@@@/.####/.@..@/@@..@@").is_lizard()
}

test "a body of eleven is too small" {
  expect not examined("@@..@@/.@..@/.####/.####@@@/.###/.@.@/@@.@@").is_lizard()
}

test "a stub of two squares isn't a limb, and nor is a wide tail" {
  expect not examined("@@..@@/.@..@/.####/.####++/.####/.@..@/@@..@@").is_lizard()
  expect not examined("@@..@@/.@..@/.####/.#######/.#######/.@..@/@@..@@").is_lizard()
}

test "a neck isn't a limb, and a head isn't the body" {
  expect examined("###...++/###+++++/###").limbs.is_empty()
}

test "a limb with toes counts once" { expect examined("##..@/##@@@/....@").limbs.size == 1 }

test "a snake has no body" { expect not examined("@@@/..@/@@@").is_lizard() }

test "turning a shape changes neither its body's size nor its number of limbs" (
  pattern: Pattern,
  seed: u16,
  pushes: u8,
  turns: Turns,
) {
  shape = wandered(pattern, seed, pushes).squares
  (upright, other) = (of(shape), of(shape.reversed().map(square => turned(square, turns))))
  expect other.body.size == upright.body.size and other.limbs.size == upright.limbs.size
}

test "mirroring a tile changes neither its body's size nor its number of limbs" (
  pattern: Pattern,
  seed: u16,
  pushes: u8,
) {
  tile = wandered(pattern, seed, pushes)
  (original, image) = (of(tile.squares), of(tile.mirrored().squares))
  expect image.body.size == original.body.size and image.limbs.size == original.limbs.size
}

// ## A plain statement of the rules
// This follows NOTES.md, and shares no code with `of` or with its claims.

fn beside(at: Square, squares: Set<Square>) -> List<Square> {
  [(0, 1), (1, 0), (0, -1), (-1, 0)]
    .map(((x, y)) => Square { x: at.x + x, y: at.y + y })
    .filter(next => squares.has(next))
}

fn plain_pieces(squares: Set<Square>) -> List<Set<Square>> {
  var pieces = List<Set<Square>>(), left = copy squares
  while not left.is_empty() {
    piece = graph.reachable([left.key_at(0)], at => beside(at, squares))
    left = left.difference(piece)
    pieces.push(piece)
  }

  pieces
}

// Returns whether the shape is a lizard.
fn compare_with_plain(shape: [Square]) -> Bool {
  all = Set.of(shape)
  var thick = Set<Square>()
  for corner in shape {
    block =
      [(0, 0), (0, 1), (1, 0), (1, 1)].map(((x, y)) => Square { x: corner.x + x, y: corner.y + y })
    if block.all(at => all.has(at)) { thick.extend(block) }
  }

  lumps = plain_pieces(thick)
  body_size = lumps.map(lump => lump.size).max() else 0
  limbs = plain_pieces(all.difference(thick))
    .filter(piece => piece.size >= 3 and piece.any(at => beside(at, all).size == 1))

  found = of(shape)
  expect found.body.size == body_size and (body_size == 0 or lumps.has(Set.of(found.body)))
  expect found.limbs.size == limbs.size
  expect limbs.all(limb => found.limbs.any(listed => Set.of(listed) == limb))
  expect found.is_lizard() == (body_size >= 12 and limbs.size >= 5)
  found.is_lizard()
}

// Each bit says whether a square is there, in rows of this width.
fn from_bits(bits: u64, width: Int) -> List<Square> {
  var shape = List<Square>()
  for at in 0..64 {
    if ((bits >> at) & 1) == 1 { shape.push(Square { x: at % width, y: at / width }) }
  }

  shape
}

test "every drawing of four by three is judged by the plain rules" {
  for bits in 0..4096 { _ = compare_with_plain(from_bits(u64(bits), 4)) }
}

test "any drawing of eight by eight is judged by the plain rules" (bits: u64) {
  _ = compare_with_plain(from_bits(bits, 8))
  _ = compare_with_plain(from_bits(~bits, 8))
}

test "a reshaped tile is judged by the plain rules" (pattern: Pattern, seed: u16, pushes: u8) {
  _ = compare_with_plain(wandered(pattern, seed, pushes).squares)
}

test "each tile that's a push away from a lizard is judged by the plain rules" {
  pattern = each(Pattern.all)
  lizard = after_pushes(pattern, pushes_to_lizard(pattern))
  var verdicts = List<Bool>()
  for square in lizard.border() {
    next = lizard.pushed(square) catch _ { continue }
    verdicts.push(compare_with_plain(next.squares))
  }

  expect verdicts.has(true) and verdicts.has(false)
}
