import ./pattern { Pattern, turned, Turns }
import ./sketch { marked, wandered }

// In a sketch, # is the body, @ is a limb, and + is any other part of the shape.
fn examined(drawn: Str) -> Anatomy {
  found = of(marked(drawn, "#@+"))
  expect Set.of(found.body) == Set.of(marked(drawn, "#"))
  expect Set.of(found.limbs.flat_map(limb => limb)) == Set.of(marked(drawn, "@"))
  found
}

test "a body of twelve squares with five limbs is a lizard" {
  expect examined("@@..@@/.@..@/.####/.####@@@/.####/.@..@/@@..@@").is_lizard()
}

test "a body of eleven is too small" {
  expect not examined("@@..@@/.@..@/.####/.####@@@/.###/.@.@/@@.@@").is_lizard()
}

test "a stub of two squares isn't a limb, and nor is a wide tail" {
  expect not examined("@@..@@/.@..@/.####/.####++/.####/.@..@/@@..@@").is_lizard()
  expect not examined("@@..@@/.@..@/.####/.#######/.#######/.@..@/@@..@@").is_lizard()
}

test "a neck isn't a limb, and a head isn't the body" {
  expect examined("###...++/###+++++/###").limbs.is_empty()
}

test "a limb with toes counts once" { expect examined("##..@/##@@@/....@").limbs.size == 1 }

test "a snake has no body" { expect not examined("@@@/..@/@@@").is_lizard() }

test "turning a shape changes neither its body's size nor its number of limbs" (
  pattern: Pattern,
  seed: u16,
  pushes: u8,
  turns: Turns,
) {
  shape = wandered(pattern, seed, pushes).squares
  (upright, other) = (of(shape), of(shape.reversed().map(square => turned(square, turns))))
  expect other.body.size == upright.body.size and other.limbs.size == upright.limbs.size
}
