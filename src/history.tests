import ./sketch { after_pushes, named, pushes_to_lizard }
import ./state { halls, with_parents }

fn play(edit state: State, room: RoomNumber, player: Str, labels: Str) {
  for typed in labels.words() {
    _ = state.push(room, player, named(state.room(room).tile, typed), 1)
  }
}

// The step number on each line of a listing, including a last line that leads to older ones.
fn numbers(listing: Str) -> List<Int> {
  listing.split_in(ascii_set(" :\n")).filter_map(word => word.to_int())
}

test "a waking is listed in its floor's history, and the new room's begins afresh" {
  var state = halls()
  play(edit state, 1, "ann", pushes_to_lizard(:slide))
  expect list(state, 1, 99)
    .starts_with("Step 9: ann pushed out o5, giving up o11, and woke the lizard of room 4.\n")
  expect list(state, each(2, 4), 99) == "Step 0: the floor's history begins."
}

test "steps are listed twenty at a time, from any step back" {
  var state = halls()
  play(edit state, 1, "ann", "q9 k9 ".repeat(11))
  play(edit state, 2, "bob", "q8")
  from = each(0, 1, 19, 20, 21, 22, 23, Int.max_value())
  (listing, top) = (list(state, 1, from), min(from, 22))
  expect numbers(listing) == List.filled_by(min(top + 1, 21), back => top - back)
  expect listing.ends_with(if top >= 20 { "\nOlder: history {top - 20}" } else { "begins." })
}

test "a floor forgets all but its newest 1,000 steps, its first and those that woke a lizard" {
  var state = halls()
  play(edit state, 2, "bob", "q8 p11")
  play(edit state, 1, "ann", pushes_to_lizard(:slide))
  play(edit state, 1, "ann", "o11 {"o5 o11 ".repeat(495)}")
  expect numbers(list(state, 1, 3)) == [3, 2, 1, 0]
  play(edit state, 1, "ann", "o5")
  expect numbers(list(state, 1, 3)) == [3, 2, 0]

  play(edit state, 1, "ann", "o11 o5 ".repeat(10))
  expect numbers(list(state, 1, 9_999))[0] == 1_021
  expect numbers(list(state, 1, 23)) == [23, 22, 9, 0]
  expect list(state, 1, 41).ends_with("\nOlder: history 9")
  expect numbers(list(state, 2, 23)) == [2, 1, 0]
  expect lizard(state, 4, :plain).cut('\n').1
    == picture.floor(after_pushes(:slide, pushes_to_lizard(:slide)), :plain)
  expect show(state, 1, 21, :plain) == "Step 21 is forgotten. Try: history"
  expect show(state, 1, 22, :plain).starts_with("Room 1 at step 22.\n")
  expect show(state, 1, 1_022, :plain) == "This floor has no step 1022. Try: history"
}

test "a lizard that woke before floors had histories can't be shown" {
  expect lizard(with_parents([1]), 4, :plain)
    == "The lizard of room 4 woke before floors had histories."
}
