// The part of a floor that players see, and the labels by which they name its squares.
//
// A tile can creep any distance, so labels repeat as the floor does. A square always keeps its
// label, and no view is large enough to hold the same one twice.
import ./grid { Rectangle, Square }

const column_letters = "abcdefghijklmnopqrstuvwxyzABCDEFGHIJKLMNOPQRSTUVWXYZ"
const row_numbers = 99
const margin = 2

// From a1 to z18, with the home block in the middle. It fits a terminal of 80 by 24.
const usual: Rectangle = Rectangle { left: -10, top: -6, right: 15, bottom: 11 }

pub fn column_label(x: Int) -> Char {
  Char(column_letters[(x - usual.left).floor_mod(column_letters.size)])
}

pub fn row_label(y: Int) -> Int { (y - usual.top).floor_mod(row_numbers) + 1 }

pub fn label(square: Square) -> Text { "{column_label(square.x)}{row_label(square.y)}" }

// The usual view, moved or widened only as far as it takes to show the shape and a margin.
pub fn around(shape: [Square]) -> Rectangle {
  needed = Rectangle.around(shape, margin)
  (left, right) = moved_to_hold(usual.left, usual.right, needed.left, needed.right)
  (top, bottom) = moved_to_hold(usual.top, usual.bottom, needed.top, needed.bottom)
  Rectangle { left, top, right, bottom }
}

fn moved_to_hold(first: Int, last: Int, low: Int, high: Int) -> (Int, Int) {
  shift = min(max(high - last, 0), low - first)
  (first + shift, max(last + shift, high))
}

// Finds the square that has this label in the view of a shape. A capital letter stands for the
// small one, unless its own column is in view.
pub fn find(shape: [Square], wanted: Str) -> Square? {
  shown = Map.of(around(shape).squares(), square => (label(square), square))
  shown.get(wanted) else shown.get(wanted.lower_ascii())
}

test "the home block starts at k7, and a label outside the view names nothing" {
  corner = Square { x: 0, y: 0 }
  expect around([corner]) == usual
  expect find([corner], each("k7", "K7")) == corner
  expect find([corner], each("", "k", "7", "K19", "k0", "k19", "k-1", "é7")) is none
}

test "the longest tile can be named, wherever it has crept to" (x: i32, y: i32) {
  ends = [Square { x, y }, Square { x: Int(x) + 35, y: Int(y) + 35 }]
  shown = around(ends).squares()
  expect shown.size == 40 * 40
  expect Set.of(shown.map(label)).size == shown.size
  for end in ends { expect find(ends, label(end)) == end }
}
