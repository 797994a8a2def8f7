import ./pattern { Pattern }
import ./sketch { after_pushes, is_same_shape, marked, pushes_to_lizard, wandered }
import ./tile { Tile }

fn outline_after(labels: Str) -> Text { of(after_pushes(:slide, labels).squares) }

test "sliding or turning a shape keeps its outline, but a mirror image has its own" {
  expect outline_after("q7 q8 q9 q10 q11 q12") == outline_after("")
  expect outline_after(each("o13", "j11", "l6")) == outline_after("q8")
  expect outline_after(each("", "q9", "q11")) != outline_after("q8")
}

test "an outline is written as it is in the floors that are already saved" {
  expect of(marked("###/#", "#")) == "###/#../"
  expect of(marked("#/#/##", "#")) == "###/#../"
  expect outline_after(pushes_to_lizard(:slide))
    == "##.#.#../##.#.#../##.#.#../######../#.####.#/..######/..#.#.../..#.#.../..#.#.../"
}

// These are the published numbers of one-sided polyominoes (OEIS A000988).
test "shapes of two to seven squares have as many outlines as there are different shapes" {
  var shapes: List<List<Square>> = [marked("#", "#")]
  for count in [1, 2, 7, 18, 60, 196] {
    var larger = Map<Text, List<Square>>()
    for shape in shapes {
      for square in shape {
        for next in square.neighbors().filter(at => not shape.has(at)) {
          larger[of(shape + [next])] = shape + [next]
        }
      }
    }

    expect larger.size == count
    shapes = larger.values()
  }
}

test "tiles of any pattern share an outline just when one can be laid on the other" {
  var shapes = List<List<Square>>()
  for pattern in Pattern.all {
    for square in Tile(pattern).border() {
      shapes.push((Tile(pattern).pushed(square) catch _ { continue }).squares)
    }
  }

  outlines = shapes.map(shape => of(shape))
  for i, shape in shapes {
    for j in 0..i {
      expect (outlines[i] == outlines[j]) == is_same_shape(shape, shapes[j])
    }
  }
}

test "any tile keeps its outline when it's moved, but in a mirror only a symmetric one does" (
  pattern: Pattern,
  seed: u16,
  pushes: u8,
  across: i32,
  down: i32,
) {
  shape = wandered(pattern, seed, pushes).squares
  moved = shape.reversed().map(at => Square { x: across - at.y, y: at.x + down })
  mirrored = shape.map(at => Square { ..at, x: -at.x })
  expect of(moved) == of(shape)
  expect (of(mirrored) == of(shape)) == is_same_shape(mirrored, shape)
}
