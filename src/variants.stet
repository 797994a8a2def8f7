// How a lizard changes on its way to a new room.
import random
import ./anatomy { is_one_limb_short, is_well_formed }
import ./grid { Square }
import ./pattern { Pattern }
import ./shapes { has_no_holes, is_one_piece }
import ./tile { push_is_beside, Tile }

const max_squares_moved = 3

spec fn count_new(tile: Tile, parent: Tile) -> Int {
  tile.squares.count(square => not parent.squares.has(square))
}

// Whether this many allowed pushes or fewer, beginning with `first`, can leave a tile's shape one
// limb short.
spec fn leads_to_one_limb_short(
  pattern: Pattern,
  shape: [Square],
  first: Square,
  pushes: Int,
) -> Bool {
  if pushes < 1 or shape.size != 36 { return false }
  next = shape.with_item_at(pattern.slot_of(first), first)
  not shape.has(first)
    and is_one_piece(next)
    and has_no_holes(next)
    and (is_one_limb_short(next)
      or any second: Square { leads_to_one_limb_short(pattern, next, second, pushes - 1) })
}

spec fn can_leave_one_limb_short(tile: Tile, pushes: Int) -> Bool {
  any first: Square {
    leads_to_one_limb_short(tile.pattern, tile.squares, first, pushes)
  }
}

// Moves up to three squares by ordinary pushes. It aims for a shape that's one limb short of
// waking, so that the new room's visitors have something to finish.
pub fn of(parent: Tile, seed: u64) -> Tile {
  claim result.pattern == parent.pattern
  claim if parent.is_whole() { result.is_whole() }
  claim count_new(result, parent) <= 3

  // **Nearly finished.** It's one limb short whenever three pushes or fewer can make it so.
  claim if is_well_formed(parent.squares) and can_leave_one_limb_short(parent, 3) {
    is_one_limb_short(result.squares)
  }

  var rng = random.new(seed)
  guess = follow_best_pushes(parent, edit rng)
  if anatomy.of(guess.squares).is_one_limb_short() { return guess }

  // The aim is only promised for a lizard. Another tile may be nowhere near it, and then the search
  // would try every series in vain, which takes over half a second.
  if not anatomy.of(parent.squares).is_lizard() { return guess }
  prove count_new(parent, parent) == 0  // so the search's pushes are all that's moved
  search(parent, max_squares_moved, edit rng) else guess
}

// ## The quick way

// Takes the most promising push each time, which now and then misses the aim.
fn follow_best_pushes(parent: Tile, edit rng: random.Rng) -> Tile {
  claim result.pattern == parent.pattern and count_new(result, parent) <= max_squares_moved
  claim if parent.is_whole() { result.is_whole() }

  var tile = copy parent
  for moved in 0..max_squares_moved {
    invariant count_new(tile, parent) <= moved

    var choices = tiles_one_push_away(tile, parent)
    rng.shuffle(edit choices)
    tile = choices.min_by(distance_from_aim) else break
  }

  tile
}

// The tiles that one more push can make, without moving a square for the second time.
fn tiles_one_push_away(tile: Tile, parent: Tile) -> List<Tile> {
  claim every next in result {
    next.pattern == tile.pattern
      and next.is_whole()
      and count_new(next, parent) <= count_new(tile, parent) + 1
  }

  var choices = List<Tile>()
  for square in tile.border() {
    was_moved = not parent.squares.has(tile.matching(square))
    if not was_moved {
      choices.push(tile.pushed(square) catch _ { continue })
    }
  }

  choices
}

// Smaller is better: not a lizard yet, then a whole body, and then nearly enough limbs.
fn distance_from_aim(tile: Tile) -> (Bool, Bool, Int) {
  found = anatomy.of(tile.squares)
  lacks_body = found.body.size < anatomy.min_body_size
  (found.is_lizard(), lacks_body, (found.limbs.size - (anatomy.min_limbs - 1)).abs())
}

// ## The sure way

// Tries every series of up to this many pushes, in a random order, until one leaves the tile one
// limb short.
fn search(tile: Tile, pushes: Int, edit rng: random.Rng) -> Tile? {
  require pushes >= 1

  claim (result is not none) == can_leave_one_limb_short(tile, pushes)
  claim if result is some(found) {
    is_one_limb_short(found.squares)
      and found.pattern == tile.pattern
      and found.is_whole()
      and every parent: Tile { count_new(found, parent) <= count_new(tile, parent) + pushes }
  }

  var border = tile.border()
  rng.shuffle(edit border)
  for done, square in border {
    invariant every at in 0..done {
      not leads_to_one_limb_short(tile.pattern, tile.squares, border[at], pushes)
    }

    // Looking for holes is the slow part of a push, so it's left for the shapes that are worth it.
    shape = tile.shape_with(square)
    if not shapes.cut_off(shape).is_empty() { continue }
    is_found = anatomy.of(shape).is_one_limb_short()
    if not is_found and pushes == 1 { continue }

    next = tile.pushed(square) catch _ { continue }
    prove if is_found or can_leave_one_limb_short(next, pushes - 1) {
      leads_to_one_limb_short(tile.pattern, tile.squares, square, pushes)
    }

    if is_found { return next }

    // allow(may-not-terminate): it goes no deeper than `pushes`.
    if search(next, pushes - 1, edit rng) is some(found) { return found }
  }

  prove every first: Square {
    if leads_to_one_limb_short(tile.pattern, tile.squares, first, pushes) { border.has(first) }
  } by {
    push_is_beside(tile, first)
  }

  none
}
