// Lays copies on the floor as a tiler would, without slots or blocks: turn the tile about a point
// to make a cluster, and slide the cluster along two directions.
fn laid_copies(tile: Tile) -> List<List<Square>> {
  var cluster: List<List<Square>> = [tile.squares], copies = List<List<Square>>()
  (across, down) = match tile.pattern {
    :slide => ((6, 0), (0, 6))
    :half_turn => {
      cluster.push(tile.squares.map(at => Square { x: 11 - at.x, y: 5 - at.y }))
      ((6, 6), (6, -6))
    }
    :quarter_turn => {
      for last in 0..3 {
        cluster.push(cluster[last].map(at => Square { x: 11 - at.y, y: at.x }))
      }

      ((12, 0), (0, 12))
    }
  }

  for i in -6..=6 {
    for j in -6..=6 {
      (x, y) = (i * across.0 + j * down.0, i * across.1 + j * down.1)
      for shape in cluster {
        copies.push(shape.map(at => Square { x: at.x + x, y: at.y + y }))
      }
    }
  }

  copies
}

// Checks the 18 by 18 squares around the home block.
fn expect_paved(tile: Tile) {
  var covered = Set<Square>(), blocks = Set<Block>()
  for laid in laid_copies(tile) {
    nearby = laid.filter(at => -6 <= at.x < 12 and -6 <= at.y < 12)
    block = tile.copy_at(nearby.first() else continue)
    expect blocks.add(block)
    for square in nearby {
      expect covered.add(square)
      expect tile.copy_at(square) == block
    }
  }

  expect covered.size == 18 * 18
}

test "a plain tile paves the floor in each pattern" { expect_paved(Tile(each(Pattern.all))) }
