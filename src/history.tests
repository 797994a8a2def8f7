import random
import ./anatomy
import ./floors { halls, play, with_parents }
import ./grid
import ./sketch { after_pushes, is_same_shape, named, pushes_to_lizard }
import ./tile { Tile }

// The step number on each line of a listing, including a last line that leads to older ones.
fn numbers(listing: Str) -> List<Int> {
  listing.split_in(ascii_set(" :\n")).filter_map(word => word.to_int())
}

test "a waking is listed in its floor's history, and the new room's begins afresh" {
  var state = halls()
  _ = play(edit state, 1, "ann", pushes_to_lizard(:slide))
  expect list(state, 1, 99)
    .starts_with("Step 9: ann pushed out o5, giving up o11, and woke the lizard of room 4.\n")
  expect list(state, each(2, 4), 99) == "Step 0: the floor's history begins."
}

test "steps are listed twenty at a time, from any step back" {
  var state = halls()
  _ = play(edit state, 1, "ann", "q9 k9 ".repeat(11))
  _ = play(edit state, 2, "bob", "q8")
  from = each(0, 1, 19, 20, 21, 22, 23, Int.max_value())
  (listing, top) = (list(state, 1, from), min(from, 22))
  expect numbers(listing) == List.filled_by(min(top + 1, 21), back => top - back)
  expect listing.ends_with(if top >= 20 { "\nOlder: history {top - 20}" } else { "begins." })
}

test "a floor forgets all but its newest 1,000 steps, its first and those that woke a lizard" {
  var state = halls()
  _ = play(edit state, 2, "bob", "q8 p11")
  _ = play(edit state, 1, "ann", pushes_to_lizard(:slide))
  _ = play(edit state, 1, "ann", "o11 {"o5 o11 ".repeat(495)}")
  expect numbers(list(state, 1, 3)) == [3, 2, 1, 0]
  _ = play(edit state, 1, "ann", "o5")
  expect numbers(list(state, 1, 3)) == [3, 2, 0]

  _ = play(edit state, 1, "ann", "o11 o5 ".repeat(10))
  expect numbers(list(state, 1, 9_999))[0] == 1_021
  expect numbers(list(state, 1, 23)) == [23, 22, 9, 0]
  expect list(state, 1, 41).ends_with("\nOlder: history 9")
  expect numbers(list(state, 2, 23)) == [2, 1, 0]
  expect lizard(state, 4, :plain).cut('\n').1
    == picture.floor(after_pushes(:slide, pushes_to_lizard(:slide)), :plain)
  expect show(state, 1, 21, :plain) == "Step 21 is forgotten. Try: history"
  expect show(state, 1, 22, :plain).starts_with("Room 1 at step 22.\n")
  expect show(state, 1, 1_022, :plain) == "This floor has no step 1022. Try: history"
}

test "a lizard that woke before floors had histories can't be shown" {
  expect lizard(with_parents([1]), 4, :plain)
    == "The lizard of room 4 woke before floors had histories."
}

// ## A plain model
// It has every step that room 1 has ever had, and works out which are kept only when it's asked.

data Snapshot { tile: Tile, is_resting: Bool, words: Text, has_woken: Bool = false }
type Model { steps: List<Snapshot> }

fn Model.now(self) -> Snapshot { @steps[@steps.size - 1] }

fn Model.keeps(self, number: Int) -> Bool {
  number < @steps.size
    and (number == 0 or number >= @steps.size - 1_000 or @steps[number].has_woken)
}

fn Model.push(edit self, player: Str, typed: Str) -> Bool {
  was = @now()
  square = named(was.tile, typed)
  tile = was.tile.pushed(square) catch _ { return false }
  taken = was.tile.squares.filter(own => not tile.squares.has(own))[0]
  is_lizard = anatomy.of(tile.squares).is_lizard()
  woken = @steps.filter_map(step => if step.has_woken { step.tile } else { none })
  has_woken = is_lizard
    and not was.is_resting
    and not woken.any(other => is_same_shape(tile.squares, other.squares))
  var words = "{player} pushed out {typed}, giving up {label(taken)}"
  if has_woken { words.add(", and woke the lizard of room {4 + woken.size}") }
  is_resting = has_woken or (was.is_resting and is_lizard)
  @steps.push(Snapshot { tile, is_resting, words, has_woken })
  true
}

fn Model.restore(edit self, player: Str, number: Int) -> Bool {
  if not @keeps(number) { return false }
  step = @steps[number]
  has_squares = Set.of(step.tile.squares) == Set.of(@now().tile.squares)
  if has_squares and step.tile.pattern == @now().tile.pattern { return false }
  @steps.push(Snapshot { ..step, words: "{player} restored step {number}", has_woken: false })
  true
}

fn Model.mirror(edit self, player: Str) -> Bool {
  was = @now()
  wanted = Set.of(was.tile.squares.map(at => grid.Square { ..at, x: 5 - at.x }))
  if wanted == Set.of(was.tile.squares) { return false }
  tile = was.tile.mirrored()
  expect Set.of(tile.squares) == wanted
  @steps.push(Snapshot { tile, is_resting: was.is_resting, words: "{player} mirrored the tile" })
  true
}

fn Model.list(self, from: Int) -> Text {
  var lines = List<Text>()
  for number in reverse 0..=from {
    if not @keeps(number) { continue }
    if lines.size == 20 { return "{lines.join("\n")}\nOlder: history {number}" }
    lines.push("Step {number}: {@steps[number].words}.")
  }

  lines.join("\n")
}

fn Model.show(self, number: Int) -> Text {
  if number >= @steps.size { return "This floor has no step {number}. Try: history" }
  if not @keeps(number) { return "Step {number} is forgotten. Try: history" }
  "Room 1 at step {number}.\n{picture.floor(@steps[number].tile, :plain)}"
}

test "a long history of random pushes, restores and mirrors agrees with a plain list" {
  set_time_limit(120s)
  var state = halls(), rng = random.new(each(1, 2, 3))
  paved = Snapshot { tile: Tile(:slide), is_resting: false, words: "the floor's history begins" }
  var model = Model { steps: [paved] }
  _ = play(edit state, 1, "ann", pushes_to_lizard(:slide))
  for typed in pushes_to_lizard(:slide).words() { expect model.push("ann", typed) }

  // Those from l5 on are for when the lizard faces the other way.
  toes = [
    "o5", "o11", "q5", "k11", "s8", "m8", "n5", "n11", "t8", "n8", "a1",
    "l5", "l11", "j5", "p11", "h8", "m5", "m11", "g8",
  ]
  while model.steps.size < 1_300 {
    player = "player{rng.below(3)}"

    // These favor the first lizard, the newest steps and the edge of what's kept.
    near = [9, model.steps.size, model.steps.size - 1_000, rng.below(model.steps.size)]
    number = max(near[rng.below(4)] + rng.below(5) - 2, 0)
    if rng.below(4) == 0 {
      expect (state.restore(1, player, number) succeeds) == model.restore(player, number)
      expect show(state, 1, number, :plain) == model.show(number)
    } else if rng.below(10) == 0 {
      expect (state.mirror(1, player) succeeds) == model.mirror(player)
    } else {
      typed = toes[rng.below(toes.size)]
      expect (play(edit state, 1, player, typed) succeeds) == model.push(player, typed)
    }

    expect state.room(1).tile == model.now().tile
    expect state.room(1).is_resting == model.now().is_resting
    expect list(state, 1, number) == model.list(number)
  }

  var colony = 3
  for number, step in model.steps {
    if not step.has_woken { continue }
    colony += 1
    (player, _) = step.words.cut(' ')
    heading = "The lizard of room {colony} was woken by {player} in room 1, at step {number}."
    expect lizard(state, colony, :plain) == "{heading}\n{picture.floor(step.tile, :plain)}"
  }

  expect state.rooms.size() == colony and colony > 5
}
