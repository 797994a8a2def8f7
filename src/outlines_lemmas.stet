// The lemmas that show that an outline stands for just one lizard. Two poses are drawn alike
// exactly when one slides onto the other, and an outline is the first of a shape's four drawings.
part of outlines

// The frame holds the pose, which reaches all four of its edges.
spec fn Pose.has_frame(self, frame: Rectangle) -> Bool {
  (every at in @shape { frame.left <= turned_x(at, @turns) <= frame.right })
    and (every at in @shape { frame.top <= turned_y(at, @turns) <= frame.bottom })
    and (any at in @shape { turned_x(at, @turns) == frame.left })
    and (any at in @shape { turned_x(at, @turns) == frame.right })
    and (any at in @shape { turned_y(at, @turns) == frame.top })
    and (any at in @shape { turned_y(at, @turns) == frame.bottom })
}

spec fn width(frame: Rectangle) -> Int { frame.right - frame.left + 1 }
spec fn height(frame: Rectangle) -> Int { frame.bottom - frame.top + 1 }

spec fn Pose.mark(self, frame: Rectangle, at: Int) -> u8 {
  require width(frame) > 0

  (column, row) = (at % (width(frame) + 1), at / (width(frame) + 1))
  if column == width(frame) { return '/' }
  if @covers(frame.left + column, frame.top + row) { '#' } else { '.' }
}

spec fn Pose.is_drawn_in(self, frame: Rectangle, drawing: [u8]) -> Bool {
  @has_frame(frame)
    and width(frame) > 0
    and drawing.size == (width(frame) + 1) * height(frame)
    and every at in 0..drawing.size { drawing[at] == @mark(frame, at) }
}

spec fn Pose.is_drawn_as(self, drawing: [u8]) -> Bool {
  any frame: Rectangle { @is_drawn_in(frame, drawing) }
}

spec fn Pose.is_drawn_from(self, first: [u8]) -> Bool {
  any drawing: [u8] { @is_drawn_as(drawing) and not drawing.less(first) }
}

spec fn is_outline(first: [u8], shape: [Square]) -> Bool {
  (any turns in 0..4 { Pose { shape, turns }.is_drawn_as(first) })
    and every turns in 0..4 { Pose { shape, turns }.is_drawn_from(first) }
}

proof fn outlines_decide(first: [u8], a: [Square], second: [u8], b: [Square]) {
  require is_outline(first, a), is_outline(second, b)

  claim (first == second) == are_same_lizard(a, b)

  same_outlines_fit(first, a, second, b)

  // If the shapes fit, neither outline comes before the other.
  prove every turns in 0..4 {
    if (Pose { shape: a, turns }).slides_onto(Pose { shape: b, turns: 0 }) { first == second }
  } by {
    (from, to) = (Pose { shape: a, turns }, Pose { shape: b, turns: 0 })
    slides_back(from, to)
    outline_is_no_later(first, from, second, to)
    outline_is_no_later(second, to, first, from)
  }
}

// ## Shapes with the same outline fit each other

proof fn same_outlines_fit(first: [u8], a: [Square], second: [u8], b: [Square]) {
  require is_outline(first, a), is_outline(second, b)

  claim if first == second {
    any turns in 0..4 {
      Pose { shape: a, turns }.slides_onto(Pose { shape: b, turns: 0 })
    }
  }

  prove every from: Pose {
    every to: Pose {
      if from.is_drawn_as(first) and to.is_drawn_as(first) {
        any turns in 0..4 {
          Pose { shape: from.shape, turns }.slides_onto(Pose { shape: to.shape, turns: 0 })
        }
      }
    }
  } by {
    drawn_alike_slides(first, from, to)
    turning_both_keeps_fit(from, to, (4 - to.turns) % 4)
  }
}

proof fn drawn_alike_slides(drawing: [u8], from: Pose, to: Pose) {
  require from.is_drawn_as(drawing), to.is_drawn_as(drawing)

  claim from.slides_onto(to)

  prove every start: Rectangle {
    every end: Rectangle {
      if from.is_drawn_in(start, drawing) and to.is_drawn_in(end, drawing) { from.slides_onto(to) }
    }
  } by {
    first_slash_gives_width(drawing, from, start)
    first_slash_gives_width(drawing, to, end)
    drawn_alike_covers(drawing, from, start, to, end)
    drawn_alike_covers(drawing, to, end, from, start)
    prove Slide { across: end.left - start.left, down: end.top - start.top }.lays(from, to)
  }
}

proof fn first_slash_gives_width(drawing: [u8], pose: Pose, frame: Rectangle) {
  require pose.is_drawn_in(frame, drawing)

  claim width(frame) < drawing.size and drawing[width(frame)] == '/'
  claim every at in 0..width(frame) { drawing[at] != '/' }
}

proof fn drawn_alike_covers(drawing: [u8], from: Pose, start: Rectangle, to: Pose, end: Rectangle) {
  require from.is_drawn_in(start, drawing), to.is_drawn_in(end, drawing), width(start) == width(end)

  claim every at in from.shape {
    to.covers(
      turned_x(at, from.turns) + end.left - start.left,
      turned_y(at, from.turns) + end.top - start.top,
    )
  } by {
    (column, row) = (turned_x(at, from.turns) - start.left, turned_y(at, from.turns) - start.top)
    place_in_rows(column, row, width(start) + 1, height(start))

    // The square is a # in the drawing, so the other pose has one in the same place.
    prove drawing[row * (width(start) + 1) + column] == '#'
  }
}

proof fn place_in_rows(column: Int, row: Int, columns: Int, rows: Int) {
  require 0 <= column < columns, 0 <= row < rows

  claim 0 <= row * columns + column < columns * rows
  claim (row * columns + column) % columns == column and (row * columns + column) / columns == row
}

// ## Shapes that fit each other have the same outline

proof fn outline_is_no_later(first: [u8], from: Pose, second: [u8], to: Pose) {
  require is_outline(first, from.shape), is_outline(second, to.shape), from.slides_onto(to)

  claim not second.less(first)

  prove every turns in 0..4 {
    if (Pose { shape: to.shape, turns }).is_drawn_as(second) { not second.less(first) }
  } by {
    more = (turns + 4 - to.turns) % 4
    turning_both_keeps_fit(from, to, more)
    prove from.turned_by(more).is_drawn_from(first)
    prove every drawing: [u8] {
      if from.turned_by(more).is_drawn_as(drawing) { drawing == second }
    } by {
      sliding_keeps_drawing(drawing, from.turned_by(more), second, to.turned_by(more))
    }
  }
}

proof fn sliding_keeps_drawing(first: [u8], from: Pose, second: [u8], to: Pose) {
  require from.is_drawn_as(first), to.is_drawn_as(second), from.slides_onto(to)

  claim first == second
}

// ## Turning and sliding

spec fn Pose.turned_by(self, more: Turns) -> Pose {
  Pose { shape: @shape, turns: (@turns + more) % 4 }
}

proof fn slides_back(from: Pose, to: Pose) {
  require from.slides_onto(to)

  claim to.slides_onto(from)

  prove every slide: Slide {
    if slide.lays(from, to) {
      Slide { across: -slide.across, down: -slide.down }.lays(to, from)
    }
  }
}

proof fn turning_both_keeps_fit(from: Pose, to: Pose, more: Turns) {
  require from.slides_onto(to)

  claim from.turned_by(more).slides_onto(to.turned_by(more))

  if more > 0 {
    turning_both_keeps_fit(from, to, more - 1)
    one_turn_keeps_fit(from.turned_by(more - 1), to.turned_by(more - 1))
  }
}

proof fn one_turn_keeps_fit(from: Pose, to: Pose) {
  require from.slides_onto(to)

  claim from.turned_by(1).slides_onto(to.turned_by(1))

  prove every slide: Slide {
    if slide.lays(from, to) {
      Slide { across: -slide.down, down: slide.across }.lays(from.turned_by(1), to.turned_by(1))
    }
  }
}
