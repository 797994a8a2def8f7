import ./sketch { after_pushes, is_sound, named, pushes_to_lizard, wandered }
import ./view

// Lays copies on the floor as a tiler would, without slots or blocks: turn the tile about a point
// to make a cluster, and slide the cluster along two directions.
fn laid_copies(tile: Tile) -> List<List<Square>> {
  var cluster: List<List<Square>> = [tile.squares], copies = List<List<Square>>()
  (across, down) = match tile.pattern {
    :slide => ((6, 0), (0, 6))
    :half_turn => {
      cluster.push(tile.squares.map(at => Square { x: 11 - at.x, y: 5 - at.y }))
      ((6, 6), (6, -6))
    }
    :quarter_turn => {
      for last in 0..3 {
        cluster.push(cluster[last].map(at => Square { x: 11 - at.y, y: at.x }))
      }

      ((12, 0), (0, 12))
    }
    :reversed_quarter_turn => {
      for last in 0..3 {
        cluster.push(cluster[last].map(at => Square { x: at.y - 6, y: 5 - at.x }))
      }

      ((12, 0), (0, 12))
    }
  }

  for i in -6..=6 {
    for j in -6..=6 {
      (x, y) = (i * across.0 + j * down.0, i * across.1 + j * down.1)
      for shape in cluster {
        copies.push(shape.map(at => Square { x: at.x + x, y: at.y + y }))
      }
    }
  }

  copies
}

// Checks the 18 by 18 squares around the home block.
fn expect_paved(tile: Tile) {
  var covered = Set<Square>(), blocks = Set<Block>()
  for laid in laid_copies(tile) {
    nearby = laid.filter(at => -6 <= at.x < 12 and -6 <= at.y < 12)
    block = tile.copy_at(nearby.first() else continue)
    expect blocks.add(block)
    for square in nearby {
      expect covered.add(square)
      expect tile.copy_at(square) == block
    }
  }

  expect covered.size == 18 * 18
}

test "a plain tile paves the floor in each pattern" { expect_paved(Tile(each(Pattern.all))) }

test "a reshaped tile still paves the floor" (pattern: Pattern, seed: u16, pushes: u8) {
  expect_paved(wandered(pattern, seed, pushes))
}

// The labels of the squares that the push would cut off, and of those that it would enclose.
fn faults(tile: Tile, label: Str) -> (Text, Text) {
  _ = tile.pushed(named(tile, label)) catch refusal {
    :would_break(damage) = refusal else panic("the square was in the tile")
    return (damage.cut_off.map(view.label).join(" "), damage.enclosed.map(view.label).join(" "))
  }

  panic("the push was accepted")
}

test "a square that doesn't share a side with the tile is cut off" {
  label = each("a1", "q6")
  expect faults(Tile(each(Pattern.all)), label) == (label, "")
}

test "taking a square from the middle of the tile would leave a hole" {
  expect faults(Tile(:slide), "r9") == ("r9", "l9")
  expect faults(Tile(:half_turn), "r9") == ("r9", "o10")
  expect faults(Tile(:quarter_turn), "r9") == ("r9", "m11")
}

test "taking the root of a toe would cut off the toe" {
  expect faults(after_pushes(:slide, "q7 r7"), "p13") == ("q7 r7", "")
}

test "closing a ring would enclose a hole, and cut off the squares that match it" {
  expect faults(after_pushes(:slide, "q8 r8 q10 r10"), "r9") == ("k9", "q9")
}

test "a square that the tile already has is refused" {
  tile = after_pushes(:slide, "q9")
  expect tile.pushed(named(tile, each("q9", "m10"))) fails :already_in_tile
}

test "a push is accepted just when it leaves a sound shape, and can be pushed back" (
  pattern: Pattern,
  seed: u16,
  pushes: u8,
) {
  tile = wandered(pattern, seed, pushes)
  for square in tile.border() {
    taken = tile.matching(square)
    wanted = Set.of(tile.squares.filter(at => at != taken) + [square])
    next = tile.pushed(square) catch _ {
      expect not is_sound(wanted)
      continue
    }

    expect is_sound(wanted) and Set.of(next.squares) == wanted
    expect next.pushed(taken) == tile
  }
}

// ## Mirrors

test "in a mirror, each square stays in its row, and its column trades with the opposite one" {
  for (column, opposite) in [(2, "n"), (1, "o"), (0, "p"), (-10, "z"), (16, "Z"), (41, "A")] {
    expect view.label(mirrored(Square { x: column, y: 1 })) == "{opposite}8"
  }
}

test "a mirrored tile paves the floor, and each copy is the mirror image of an old one" (
  pattern: Pattern,
  seed: u16,
  pushes: u8,
) {
  tile = wandered(pattern, seed, pushes)
  image = tile.mirrored()
  expect Set.of(image.squares) == Set.of(tile.squares.map(at => Square { ..at, x: 5 - at.x }))
  expect is_sound(Set.of(image.squares))
  expect_paved(image)
  for at in view.around(tile.squares).squares() {
    Block { column, row } = tile.copy_at(at)
    expect image.copy_at(Square { ..at, x: 5 - at.x }) == Block { column: -column, row }
  }

  expect image.mirrored() == tile
  expect image.has_same_squares(tile) == (Set.of(image.squares) == Set.of(tile.squares))
}

test "a mirrored lizard is the one that the opposite pushes make" {
  (grown_in, labels) = each(
    (Pattern.slide, "j8 i8 h8 j10 i10 h10 k6 k5 l5"),
    (Pattern.half_turn, "n6 n5 j11 l6 j9 o13 q10 q8 r8"),
    (Pattern.quarter_turn, "l6 l5 l4 n6 n5 n4 q8"),
  )
  expect after_pushes(grown_in, pushes_to_lizard(grown_in)).mirrored()
    == after_pushes(grown_in.mirrored(), labels)
}
