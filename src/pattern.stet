// The ways in which a tile repeats across a floor.

pub table Pattern | title: Str {
  slide           | "sliding"
  half_turn       | "half turns"
  quarter_turn    | "quarter turns"
}
