import ./pattern { Pattern }
import ./sketch { wandered }

test "a plain floor is a grid of squares, with the tile in the middle" {
  lines = floor(Tile(each(Pattern.all)), :plain).lines().map(line => copy line)
  expect lines.size == 20
  expect lines[0] == "   a b c d e f g h i j k l m n o p q r s t u v w x y z"
  expect lines[6] == " 6 --------::::::::::::------------::::::::::::-------- 6"
  expect lines[7] == " 7 . . . . ////////////############////////////. . . .  7"
  expect lines[19] == lines[0]
}

test "in color, each copy has a background, which ends before the row's number" {
  expect floor(Tile(:slide), :color).lines()[7].replace("\u{1b}[30;48;5;", "<")
    == " 7 <187m        <65m            <220m############<65m            <187m        \u{1b}[0m 7"
}

test "squares side by side look alike only if they're in the same copy" (
  pattern: Pattern,
  seed: u16,
  pushes: u8,
) {
  tile = wandered(pattern, seed, pushes)
  (shown, drawn) = (view.around(tile.squares), floor(tile, :plain))
  lines = drawn.lines()
  looks = Map.of(shown.squares(), square => {
    column = 3 + 2 * (square.x - shown.left)
    (square, lines[1 + square.y - shown.top][column..column + 2].replace("@@", "##"))
  })

  for square, look in looks {
    for next in square.neighbors().filter(at => shown.has(at)) {
      expect (looks.get(next) == look) == (tile.copy_at(next) == tile.copy_at(square))
    }
  }
}
