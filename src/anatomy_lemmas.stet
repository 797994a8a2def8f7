// The lemmas that show that no better body or limbs can be had than those that `of` finds.
part of anatomy

proof fn counts_decide(shape: [Square], body: [Square], limbs: [List<Square>]) {
  require is_largest_piece(body, thick_part(shape))
  require are_limbs(limbs, shape), has_every_limb(limbs, shape)

  claim is_well_formed(shape) == (body.size >= 12 and limbs.size >= 5)
  claim is_one_limb_short(shape) == (body.size >= 12 and limbs.size == 4)

  prove every others: [List<Square>] {
    if are_limbs(others, shape) { others.size <= limbs.size }
  } by {
    no_more_limbs(shape, limbs, others)
  }
}

// Where the list has the limb, or -1.
spec fn place_of(limb: [Square], limbs: [List<Square>]) -> Int {
  limbs.find_where(listed => is_within(limb, listed)) else -1
}

// Each of the others is a different one of the limbs.
proof fn no_more_limbs(shape: [Square], limbs: [List<Square>], others: [List<Square>]) {
  require are_limbs(limbs, shape), has_every_limb(limbs, shape), are_limbs(others, shape)

  claim others.size <= limbs.size

  prove every other in others {
    0 <= place_of(other, limbs) < limbs.size
      and is_within(other, limbs[place_of(other, limbs)])
      and is_within(limbs[place_of(other, limbs)], other)
  } by {
    listed = limbs[place_of(other, limbs)]
    prove listed.has(other[0])
    shapes.wholly_in_or_out(listed, other, narrow_part(shape))
  }

  prove every later in 0..others.size {
    every earlier in 0..later {
      place_of(others[later], limbs) != place_of(others[earlier], limbs)
    }
  } by {
    prove limbs[place_of(others[later], limbs)].has(others[later][0])
  }

  pigeonhole_in_range(others, other => place_of(other, limbs), 0, limbs.size)
}
