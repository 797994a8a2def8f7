import ./outlines
import ./sketch { after_pushes, is_sound, pushes_to_lizard, wandered }

test "a variant differs from its parent by three squares, and is one limb short" (
  seed: u64,
  pattern: Pattern,
) {
  parent = after_pushes(pattern, pushes_to_lizard(pattern))
  expect anatomy.of(parent.squares).is_lizard()

  child = of(parent, seed)
  expect child.squares.count(square => not parent.squares.has(square)) == 3
  found = anatomy.of(child.squares)
  expect found.body.size >= 12 and found.limbs.size == 4
}

test "one parent can have many different variants" {
  parent = after_pushes(:slide, pushes_to_lizard(:slide))
  expect Set.of(List.filled_by(20, seed => outlines.of(of(parent, u64(seed)).squares))).size >= 15
}

// ## Later generations

// How many limbs, and squares of body, a tile has yet to grow.
fn shortfall(tile: Tile) -> Int {
  found = anatomy.of(tile.squares)
  max(12 - found.body.size, 0) + max(5 - found.limbs.size, 0)
}

// Plays as visitors might, by keeping each random push that does no harm, until there's a lizard.
fn finished(start: Tile, edit rng: random.Rng) -> Tile {
  var tile = copy start
  while shortfall(tile) > 0 {
    square = rng.choice(tile.border()) else panic("a tile has a border")
    next = tile.pushed(square) catch _ { continue }
    if shortfall(next) <= shortfall(tile) or rng.below(30) == 0 { tile = next }
  }

  tile
}

// This repeats the numbers, so that it doesn't share a slip with the code.
fn Tile.is_one_limb_short(self) -> Bool {
  found = anatomy.of(@squares)
  found.body.size >= 12 and found.limbs.size == 4
}

test "a variant is one limb short even where the most promising pushes lead away from that" {
  set_time_limit(120s)
  parent = after_pushes(
    :slide,
    each(
      "o6 m6 k6 m5 k5 n13 m4 k4 k3 n14 j3 j2",
      "j8 j11 j9 l6 m6 q10 q12 q9 n13 q13 r9 n14 r13 m5 n15 l9",
    ),
  )
  variants = List.filled_by(100, seed => of(parent, u64(seed)))
  expect variants.count(child => not child.is_one_limb_short()) == 0
  expect Set.of(variants.map(child => outlines.of(child.squares))).size >= 15
}

// A long hunt found no lizards that fewer series of pushes leave one limb short.
test "a variant is one limb short even where few pushes could make it so" {
  set_time_limit(120s)
  (pattern, labels) = each(
    (Pattern.slide, "q8 j9 j11 q12 i9 q13 r13 i11 s13 t13 u13 h9 v13 h11"),
    (Pattern.half_turn, "j10 o13 p13 q13 q14 r14 s14 t14 u14 u15 u16 u17 r15 r13 r16 n6 s16"),
    (Pattern.quarter_turn, "q8 o13 p13 k13 r8 q10 k14 s8 k15 m13 t8 l15 r10"),
  )
  grown = after_pushes(pattern, labels)
  for parent in [grown, grown.mirrored()] {
    expect anatomy.of(parent.squares).is_lizard()
    for seed in 0..10 { expect of(parent, u64(seed)).is_one_limb_short() }
  }
}

test "the search gives up on a tile that three pushes can't leave one limb short" {
  var rng = random.new(1)
  expect search(Tile(:slide), 3, edit rng) is none
}

test "for ten generations, each variant moves one to three squares, and is one limb short" {
  set_time_limit(120s)
  var child = Tile(each(Pattern.all)), rng = random.new(each(1, 2))
  for _ in 0..10 {
    parent = finished(child, edit rng)
    child = of(parent, u64(rng.below(1_000_000)))
    expect is_sound(Set.of(child.squares))
    expect 1 <= child.squares.count(square => not parent.squares.has(square)) <= 3
    expect not anatomy.of(child.squares).is_lizard()
    expect child.is_one_limb_short()
  }
}

test "a variant of any tile is sound, and differs by one to three squares" (
  pattern: Pattern,
  seed: u16,
  pushes: u8,
) {
  parent = wandered(pattern, seed, pushes)
  child = of(parent, seed)
  expect is_sound(Set.of(child.squares))
  expect 1 <= child.squares.count(square => not parent.squares.has(square)) <= 3
}
