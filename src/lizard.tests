import ./pattern { Pattern }
import ./sketch { after_pushes, pushes_to_lizard }

fn outline_after(labels: Str) -> Text { outline(after_pushes(:slide, labels)) }

test "sliding or turning a shape keeps its outline, but a mirror image has its own" {
  expect outline_after("q7 q8 q9 q10 q11 q12") == outline_after("")
  expect outline_after(each("o13", "j11", "l6")) == outline_after("q8")
  expect outline_after(each("", "q9", "q11")) != outline_after("q8")
}

test "a variant differs from its parent by three squares, and lacks one limb" (
  seed: u64,
  pattern: Pattern,
) {
  parent = after_pushes(pattern, pushes_to_lizard(pattern))
  expect anatomy.of(parent.squares).is_lizard()

  child = variant(parent, seed)
  expect child.squares.count(square => not parent.squares.has(square)) == 3
  found = anatomy.of(child.squares)
  expect found.body.size >= 12 and found.limbs.size == 4
}

test "one parent can have many different variants" {
  parent = after_pushes(:slide, pushes_to_lizard(:slide))
  expect Set.of(List.filled_by(20, seed => outline(variant(parent, u64(seed))))).size >= 15
}
