import ./pattern { Pattern }

test "a plain floor is a grid of squares, with the tile in the middle" {
  lines = floor(Tile(each(Pattern.all))).lines().map(line => copy line)
  expect lines.size == 20
  expect lines[0] == "   a b c d e f g h i j k l m n o p q r s t u v w x y z"
  expect lines[6] == " 6 --------::::::::::::------------::::::::::::-------- 6"
  expect lines[7] == " 7 . . . . ////////////############////////////. . . .  7"
  expect lines[19] == lines[0]
}
