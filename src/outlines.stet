// What makes one lizard the same as another.
part outlines_lemmas

import ./grid { Rectangle, Square }
import ./pattern { side, turned, Turns }

// Where a square is after some quarter turns about the middle of the home block.
spec fn turned_x(square: Square, turns: Turns) -> Int {
  match turns {
    0 => square.x
    1 => side - 1 - square.y
    2 => side - 1 - square.x
    3 => square.y
  }
}

spec fn turned_y(square: Square, turns: Turns) -> Int {
  match turns {
    0 => square.y
    1 => square.x
    2 => side - 1 - square.y
    3 => side - 1 - square.x
  }
}

// A shape that has been turned.
spec data Pose { shape: List<Square>, turns: Turns }

spec fn Pose.covers(self, x: Int, y: Int) -> Bool {
  any square in @shape {
    turned_x(square, @turns) == x and turned_y(square, @turns) == y
  }
}

spec data Slide { across: Int, down: Int }

// The slide lays one pose exactly on the other.
spec fn Slide.lays(self, from: Pose, to: Pose) -> Bool {
  (every at in from.shape {
    to.covers(turned_x(at, from.turns) + @across, turned_y(at, from.turns) + @down)
  })
    and every at in to.shape {
      from.covers(turned_x(at, to.turns) - @across, turned_y(at, to.turns) - @down)
    }
}

spec fn Pose.slides_onto(self, other: Pose) -> Bool {
  any slide: Slide { slide.lays(self, other) }
}

spec fn are_same_lizard(a: [Square], b: [Square]) -> Bool {
  any turns in 0..4 {
    Pose { shape: a, turns }.slides_onto(Pose { shape: b, turns: 0 })
  }
}

// **The same lizard.** Two shapes have the same outline exactly when one can be turned and slid
// onto the other.
pub proof fn outlines_tell_lizards_apart(a: [Square], b: [Square]) {
  claim if of(a) returns first and of(b) returns second {
    (first == second) == are_same_lizard(a, b)
  } by {
    outlines_decide(of(a), a, of(b), b)
  }
}

// Outlines are saved, so a change to how they're written would let every old lizard wake again.
pub fn of(shape: [Square]) -> Text {
  claim is_outline(result, shape)

  drawings = List.filled_by(4, turns => draw(shape, turns))
  drawings.min() else panic("there are four drawings")
}

// A slash ends each row.
fn draw(shape: [Square], turns: Turns) -> Text {
  spec pose = Pose { shape, turns }

  claim pose.is_drawn_as(result)

  squares = shape.map(square => turned(square, turns))
  prove every at, square in shape {
    squares[at].x == turned_x(square, turns) and squares[at].y == turned_y(square, turns)
  }

  frame = Rectangle.around(squares, 0)
  row_size = frame.right - frame.left + 2
  var drawing = ""
  for at in 0..row_size * (frame.bottom - frame.top + 1) {
    invariant drawing.size == at and every done in 0..at { drawing[done] == pose.mark(frame, done) }

    square = Square { x: frame.left + at % row_size, y: frame.top + at / row_size }
    drawing.push(if square.x > frame.right { '/' } else if squares.has(square) { '#' } else { '.' })
  }

  drawing
}
