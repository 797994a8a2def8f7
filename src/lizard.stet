// What makes one lizard the same as another, and how a lizard changes on its way to a new room.
part lizard_lemmas

import random
import ./anatomy { is_one_limb_short, is_well_formed }
import ./grid { Rectangle, Square }
import ./pattern { Pattern, side, turned, Turns }
import ./shapes { has_no_holes, is_one_piece }
import ./tile { push_is_beside, Tile }

const squares_moved = 3

// Where a square is after some quarter turns about the middle of the home block.
spec fn turned_x(square: Square, turns: Turns) -> Int {
  match turns {
    0 => square.x
    1 => side - 1 - square.y
    2 => side - 1 - square.x
    3 => square.y
  }
}

spec fn turned_y(square: Square, turns: Turns) -> Int {
  match turns {
    0 => square.y
    1 => square.x
    2 => side - 1 - square.y
    3 => side - 1 - square.x
  }
}

// A shape that has been turned.
spec data Pose { shape: List<Square>, turns: Turns }

spec fn Pose.covers(self, x: Int, y: Int) -> Bool {
  any square in @shape {
    turned_x(square, @turns) == x and turned_y(square, @turns) == y
  }
}

spec data Slide { across: Int, down: Int }

// The slide lays one pose exactly on the other.
spec fn Slide.lays(self, from: Pose, to: Pose) -> Bool {
  (every at in from.shape {
    to.covers(turned_x(at, from.turns) + @across, turned_y(at, from.turns) + @down)
  })
    and every at in to.shape {
      from.covers(turned_x(at, to.turns) - @across, turned_y(at, to.turns) - @down)
    }
}

spec fn Pose.slides_onto(self, other: Pose) -> Bool {
  any slide: Slide { slide.lays(self, other) }
}

spec fn are_same_lizard(a: [Square], b: [Square]) -> Bool {
  any turns in 0..4 {
    Pose { shape: a, turns }.slides_onto(Pose { shape: b, turns: 0 })
  }
}

// **The same lizard.** Two shapes have the same outline exactly when one can be turned and slid
// onto the other.
pub proof fn outlines_tell_lizards_apart(a: [Square], b: [Square]) {
  claim if outline(a) returns first and outline(b) returns second {
    (first == second) == are_same_lizard(a, b)
  } by {
    outlines_decide(outline(a), a, outline(b), b)
  }
}

// Outlines are saved, so a change to how they're written would let every old lizard wake again.
pub fn outline(shape: [Square]) -> Text {
  claim is_outline(result, shape)

  drawings = List.filled_by(4, turns => draw(shape, turns))
  drawings.min() else panic("there are four drawings")
}

// A slash ends each row.
fn draw(shape: [Square], turns: Turns) -> Text {
  spec pose = Pose { shape, turns }

  claim pose.is_drawn_as(result)

  squares = shape.map(square => turned(square, turns))
  prove every at, square in shape {
    squares[at].x == turned_x(square, turns) and squares[at].y == turned_y(square, turns)
  }

  frame = Rectangle.around(squares, 0)
  row_size = frame.right - frame.left + 2
  var drawing = ""
  for at in 0..row_size * (frame.bottom - frame.top + 1) {
    invariant drawing.size == at and every done in 0..at { drawing[done] == pose.mark(frame, done) }

    square = Square { x: frame.left + at % row_size, y: frame.top + at / row_size }
    drawing.push(if square.x > frame.right { '/' } else if squares.has(square) { '#' } else { '.' })
  }

  drawing
}

spec fn count_new(tile: Tile, parent: Tile) -> Int {
  tile.squares.count(square => not parent.squares.has(square))
}

// Whether this many allowed pushes or fewer, beginning with `first`, can leave a tile's shape one
// limb short.
spec fn leads_to_one_short(pattern: Pattern, shape: [Square], first: Square, pushes: Int) -> Bool {
  if pushes < 1 or shape.size != 36 { return false }
  next = shape.with_item_at(pattern.slot_of(first), first)
  not shape.has(first)
    and is_one_piece(next)
    and has_no_holes(next)
    and (is_one_limb_short(next)
      or any second: Square { leads_to_one_short(pattern, next, second, pushes - 1) })
}

spec fn can_leave_one_short(tile: Tile, pushes: Int) -> Bool {
  any first: Square {
    leads_to_one_short(tile.pattern, tile.squares, first, pushes)
  }
}

// Moves up to three squares by ordinary pushes. It aims for a shape that's one limb short of
// waking, so that the new room's visitors have something to finish.
pub fn variant(parent: Tile, seed: u64) -> Tile {
  claim result.pattern == parent.pattern
  claim if parent.is_whole() { result.is_whole() }
  claim count_new(result, parent) <= 3

  // **Nearly finished.** It's one limb short whenever three pushes or fewer can make it so.
  claim if is_well_formed(parent.squares) and can_leave_one_short(parent, 3) {
    is_one_limb_short(result.squares)
  }

  var tile = copy parent, rng = random.new(seed)
  for moved in 0..squares_moved {
    invariant count_new(tile, parent) <= moved

    var choices = next_steps(tile, parent)
    rng.shuffle(edit choices)
    tile = choices.min_by(distance_from_aim) else break
  }

  // Taking the most promising push each time is quick, but now and then it leads a lizard astray.
  is_astray =
    anatomy.of(parent.squares).is_lizard() and not anatomy.of(tile.squares).lacks_one_limb()
  if is_astray and search(parent, squares_moved, edit rng) is some(found) { found } else { tile }
}

// Tries every series of up to this many pushes, in a random order, until one leaves the tile one
// limb short.
fn search(tile: Tile, pushes: Int, edit rng: random.Rng) -> Tile? {
  require pushes >= 1

  claim (result is not none) == can_leave_one_short(tile, pushes)
  claim if result is some(found) {
    is_one_limb_short(found.squares)
      and found.pattern == tile.pattern
      and found.is_whole()
      and every parent: Tile { count_new(found, parent) <= count_new(tile, parent) + pushes }
  }

  var border = tile.border()
  rng.shuffle(edit border)
  for done, square in border {
    invariant every at in 0..done {
      not leads_to_one_short(tile.pattern, tile.squares, border[at], pushes)
    }

    // Looking for holes is the slow part of a push, so it's left for the shapes that are worth it.
    shape = tile.shape_with(square)
    if not shapes.cut_off(shape).is_empty() { continue }
    is_found = anatomy.of(shape).lacks_one_limb()
    if not is_found and pushes == 1 { continue }

    next = tile.pushed(square) catch _ { continue }
    prove if is_found or can_leave_one_short(next, pushes - 1) {
      leads_to_one_short(tile.pattern, tile.squares, square, pushes)
    }

    if is_found { return next }

    // allow(may-not-terminate): it goes no deeper than `pushes`.
    if search(next, pushes - 1, edit rng) is some(found) { return found }
  }

  prove every first: Square {
    if leads_to_one_short(tile.pattern, tile.squares, first, pushes) { border.has(first) }
  } by {
    push_is_beside(tile, first)
  }

  none
}

// The tiles that one more push can make, without moving a square for the second time.
fn next_steps(tile: Tile, parent: Tile) -> List<Tile> {
  claim every next in result {
    next.pattern == tile.pattern
      and next.is_whole()
      and count_new(next, parent) <= count_new(tile, parent) + 1
  }

  var choices = List<Tile>()
  for square in tile.border() {
    was_moved = not parent.squares.has(tile.matching(square))
    if not was_moved {
      choices.push(tile.pushed(square) catch _ { continue })
    }
  }

  choices
}

// Smaller is better: not a lizard yet, then a whole body, and then nearly enough limbs.
fn distance_from_aim(tile: Tile) -> (Bool, Bool, Int) {
  found = anatomy.of(tile.squares)
  lacks_body = found.body.size < anatomy.min_body_size
  (found.is_lizard(), lacks_body, (found.limbs.size - (anatomy.min_limbs - 1)).abs())
}
