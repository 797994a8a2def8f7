import random
import ./floors { halls, play }
import ./pattern { Pattern }
import ./sketch { after_pushes, is_same_shape, named, pushes_to_lizard }
import ./wording

// This is for floors.tests, since only this module may edit the table.
pub fn insert_room(edit state: State, number: RoomNumber, room: Room) {
  state.rooms.insert(number, room)
}

// What a player reads below the picture of a floor.
fn State.caption(self, number: RoomNumber) -> Text {
  wording.room(self, number, :plain).cut_last('\n').1 else panic("a room has several lines")
}

test "the push that completes a lizard sends one to an empty room, and leaves the floor paved" {
  var state = halls()
  hall = each(1..=3)
  pattern = state.room(hall).tile.pattern
  (most, last) = pushes_to_lizard(pattern).cut_last(' ')
  expect play(edit state, hall, "ann", most) == []
  expect play(edit state, hall, "ann", last else "") == [4]
  expect state.rooms.size() == 4
  expect state.room(hall).tile == after_pushes(pattern, pushes_to_lizard(pattern))
  expect state.room(4).origin?.parent == hall
  expect state.room(4).tile == variants.of(state.room(hall).tile, 1)
}

test "a floor rests until its lizard is unmade, and then only a new shape wakes" {
  var state = halls()
  expect play(edit state, 1, "ann", pushes_to_lizard(:slide)) == [4]
  expect play(edit state, 1, "ann", "q5 k11") == []
  expect state.readiness(state.room(1)) == :resting
  expect play(edit state, 1, "ann", "o11 o5") == []
  expect state.readiness(state.room(1)) == :twin_of(4)
  expect play(edit state, 1, "ann", "q5") == [5]
}

test "a variant that's pushed back into its parent's shape doesn't wake" {
  var state = halls()
  hall = each(1..=3)
  expect play(edit state, hall, "ann", pushes_to_lizard(state.room(hall).tile.pattern)) == [4]
  parent = state.room(hall).tile
  for _ in 0..3 {
    for square in parent.squares {
      _ = state.push(4, "ann", square, 1) catch _ { continue }
    }
  }

  expect state.room(4).tile == parent
  expect state.rooms.size() == 4
  expect state.readiness(state.room(4)) == :twin_of(4)
}

// A few toes go in and out at random, so that the same shapes come round again and again.
test "lizards wake just when a plain list of the shapes that have woken says so" (seed: u64) {
  var state = halls(), rng = random.new(seed)
  expect play(edit state, 1, "ann", pushes_to_lizard(:slide)) == [4]
  var woken: List<List<Square>> = [state.room(1).tile.squares], is_resting = true
  toes = ["o5", "o11", "q5", "k11", "s8", "m8", "n5", "n11"]
  for _ in 0..100 {
    square = named(state.room(1).tile, toes[rng.below(toes.size)])
    push = state.push(1, "ann", square, seed) catch _ { continue }
    shape = state.room(1).tile.squares
    is_lizard = anatomy.of(shape).is_lizard()
    if not is_lizard { is_resting = false }
    if is_lizard and not is_resting and not woken.any(other => is_same_shape(shape, other)) {
      woken.push(shape)
      is_resting = true
      expect push.colony == 3 + woken.size
    } else {
      expect push.colony is none
    }

    expect state.rooms.size() == 3 + woken.size
  }
}

test "the last empty room is taken, and after that a push works but wakes nothing" {
  var state = halls()
  for number in 4..max_rooms { state.rooms.insert(number, Room { tile: Tile(:slide) }) }
  expect play(edit state, 1, "ann", pushes_to_lizard(:slide)) == [100_000]
  expect play(edit state, 2, "ann", pushes_to_lizard(:half_turn)) == []
  expect state.readiness(state.room(2)) == :no_empty_room
  expect state.caption(2) == "This lizard sleeps on, because there's no empty room left."
}

test "a variant that's born well-formed stirs, and wakes at a push that keeps it so" {
  var state = halls()
  tile = after_pushes(:slide, pushes_to_lizard(:slide))
  state.rooms.insert(4, Room { ..child_of(1, :slide), tile })
  expect state.caption(4)
    == "This lizard is stirring. A push that keeps it well-formed may wake it."

  var spoiled = copy state
  expect play(edit spoiled, 4, "ann", "o11") == []
  expect spoiled.caption(4) == "Body: 22 squares (needs 12). Limbs @@: 4 (needs 5)."
  expect play(edit state, 4, "ann", "q5") == [5]
  expect state.room(5).origin?.parent == 4
}

// Whether the rules allow this edit, once room 4 has descended from room 1.
fn is_allowed(make_edit: fn(edit State)) -> Bool {
  var before = halls()
  before.rooms.insert(4, child_of(1, :slide))
  is_allowed_from(before, make_edit)
}

fn is_allowed_from(before: State, make_edit: fn(edit State)) -> Bool {
  var after = copy before, tx = saved_state.fake_tx("", Moment.epoch())
  make_edit(edit after)
  saved_state.run_rules(before, after, edit tx)
  tx.broken_rule is none
}

fn child_of(parent: RoomNumber, pattern: Pattern) -> Room {
  Room { tile: Tile(pattern), origin: Origin { parent, outline: "{parent}" } }
}

test "the store refuses to lose a floor or to rewrite the family tree" {
  expect is_allowed(state => state.rooms.put(5, child_of(4, :slide)))
  expect not is_allowed(state => state.rooms.remove(4))
  expect not is_allowed(state => state.rooms.put(4, child_of(2, :slide)))
  expect not is_allowed(state => state.rooms.put(4, child_of(1, :half_turn)))
  expect not is_allowed(state => state.rooms.put(4, child_of(1, :reversed_quarter_turn)))
  expect not is_allowed(state => state.rooms.put(5, child_of(3, :reversed_quarter_turn)))
  expect not is_allowed(state => state.rooms.put(5, child_of(5, :slide)))
  expect not is_allowed(state => state.rooms.put(5, child_of(2, :slide)))
  expect not is_allowed(state => state.rooms.put(5, Room { tile: Tile(:slide) }))
}

test "the store refuses a change that just reverses a floor's quarter turns" {
  expect not is_allowed(state => state.rooms.put(3, Room { tile: Tile(:reversed_quarter_turn) }))
}

test "a restore brings back a step's squares and its rest, and never wakes a lizard" {
  var state = halls()
  expect play(edit state, 1, "ann", "{pushes_to_lizard(:slide)} t8 n8 o11 o5") == [4]
  colony = state.room(4)

  // Step 10 is a new lizard on a resting floor. Steps 9 and 13 have the same squares.
  restores: List<(Int, Readiness)> = [
    (10, :resting),
    (13, :twin_of(4)),
    (0, :unformed),
    (9, :resting),
  ]
  for (step, readiness) in restores {
    state.restore(1, "bob", step)
    expect state.room(1).tile == state.step(1, step).tile
    expect state.readiness(state.room(1)) == readiness
  }

  expect state.restore(1, "bob", each(9, 13, 17)) fails SameShape {}
  expect state.room(1).is_resting and state.room(1).step_number == 17
  expect state.rooms.size() == 4 and state.room(4) == colony
}

test "a variant that's restored to its well-formed birth stirs again, but doesn't wake" {
  var state = halls()
  tile = after_pushes(:slide, pushes_to_lizard(:slide))
  state.rooms.insert(4, Room { ..child_of(1, :slide), tile })
  expect play(edit state, 4, "ann", "o11") == []
  state.restore(4, "bob", 0)
  expect state.readiness(state.room(4)) == :ready and state.rooms.size() == 4
}

// ## Mirrors

test "a mirror keeps a floor's rest, and a second one puts the floor back" {
  var state = halls()
  hall = each(1..=3)
  expect play(edit state, hall, "ann", pushes_to_lizard(state.room(hall).tile.pattern)) == [4]
  (before, colony) = (state.room(hall), state.room(4))
  state.mirror(hall, "bob")
  expect state.room(hall).tile == before.tile.mirrored()
  expect state.readiness(state.room(hall)) == :resting
  state.mirror(hall, "bob")
  expect state.room(hall)
    == Room { ..before, step_number: before.step_number + 2, deed: :mirrored("bob") }
  expect state.step(hall, before.step_number) == before.newest_step()
  expect state.rooms.size() == 4 and state.room(4) == colony
}

test "a mirror image that's a new lizard stirs, but waits for a push" {
  var state = halls()
  expect play(edit state, 1, "ann", "{pushes_to_lizard(:slide)} o11 o5") == [4]
  expect state.readiness(state.room(1)) == :twin_of(4)
  state.mirror(1, "bob")
  expect state.readiness(state.room(1)) == :ready and state.rooms.size() == 4
  expect play(edit state, 1, "ann", "j5") == [5]
}

test "a tile that's its own mirror image isn't mirrored, but one that would move is" {
  var state = halls()
  expect state.mirror(each(1..=3), "bob") fails SameShape {}
  expect play(edit state, 1, "ann", "m6 n6") == []
  expect state.mirror(1, "bob") fails SameShape {}
  expect state.room(1).step_number == 2

  // This is a plain square again, one column to the right.
  state.restore(1, "bob", 0)
  expect play(edit state, 1, "ann", "q7 q8 q9 q10 q11 q12") == []
  state.mirror(1, "bob")
  expect state.room(1).tile == after_pushes(:slide, "j7 j8 j9 j10 j11 j12")
}

test "a restore across a mirror brings back the way that the quarter turns went" {
  var state = halls()
  expect play(edit state, 3, "ann", "q8") == []
  state.mirror(3, "bob")
  state.restore(3, "bob", 1)
  expect state.room(3).tile == after_pushes(:quarter_turn, "q8")
  state.restore(3, "bob", 2)
  expect state.room(3).tile == after_pushes(:reversed_quarter_turn, "j8")
}

// Room 3 has the plain square at steps 0 and 3, and a toe at 1 and 2. It's reversed from step 2.
fn mirrored_hall() -> State {
  var state = halls()
  expect play(edit state, 3, "ann", "q8") == []
  state.mirror(3, "bob")
  expect play(edit state, 3, "ann", "o12") == []
  state
}

test "a restore brings back the way that the quarter turns went, even to the same squares" {
  var state = mirrored_hall()
  expect state.room(3).tile == Tile(:reversed_quarter_turn)
  expect state.restore(3, "bob", 3) fails SameShape {}
  state.restore(3, "bob", 0)
  expect state.room(3).tile == Tile(:quarter_turn)
  expect state.restore(3, "bob", 0) fails SameShape {}
}

test "the store lets a pattern change only in a new step that's a true mirror or restore" {
  var before = mirrored_hall()
  match each(0..4) {
    0 => {}
    1 => before.restore(3, "ann", 1)
    2 => before.restore(3, "ann", 2)
    else => {
      before.restore(3, "ann", 2)
      before.mirror(3, "ann")
    }
  }

  was = before.room(3)
  past = List.filled_by(was.step_number + 1, number => before.step(3, number).tile)
  tiles = past
    + Pattern.all.map(pattern => Tile(pattern))
    + [after_pushes(:quarter_turn, "q9"), after_pushes(:reversed_quarter_turn, "q9")]

  // Each deed, with the one tile for which it may change the pattern.
  var deeds: List<(Deed, Tile?)> = [
    (:began, none),
    (before.step(3, 1).deed, none),
    (:mirrored("ann"), was.tile.mirrored()),
  ]
  for number in 0..past.size + 2 { deeds.push((:restored("ann", number), past.get(number))) }

  for (deed, due) in deeds {
    for tile in tiles {
      for is_new_step in [true, false] {
        is_saved = is_allowed_from(before, state => {
          if is_new_step {
            state.add_step(3, Step { tile, is_resting: false, deed })
          } else {
            state.rooms.put(3, Room { ..was, tile, deed })
          }
        })

        expect is_saved == (tile.pattern == was.tile.pattern or (is_new_step and due == tile))
      }
    }
  }
}
