// These tests read pictures as a player does, by the letters and numbers on their edges.
import ./floors { halls }
import ./pattern { Pattern }
import ./reading { showing }
import ./sketch { after_pushes, named, wandered }
import ./tile { Tile }

fn tile_shown(tile: Tile) -> Set<Text> { Set.of(showing(picture.floor(tile, :plain), "## @@")) }

// Checks a refusal's words against its picture, and returns them. It's none if the push is allowed.
fn read_refusal(tile: Tile, before: Set<Text>, typed: Str) -> Text? {
  square = named(tile, typed)
  _ = tile.pushed(square) catch refusal {
    :would_break(damage) = refusal else panic("the square was in the tile")
    reply = refused(square, refusal, :plain)
    (words, some(drawn)) = reply.cut('\n') else panic("a picture follows the words")
    after = Set.of(showing(drawn, "## !!"))
    [taken] = before.difference(after).keys() else panic("just one square is taken")
    expect after.difference(before).keys() == [typed]

    (cut_off, holes) = (showing(drawn, "!!"), showing(drawn, "()"))
    expect Set.of(cut_off) == Set.of(damage.cut_off.map(label))
    expect Set.of(holes) == Set.of(damage.enclosed.map(label))

    // A push that encloses a hole also splits the tile.
    enclose: Text = if holes.is_empty() {
      ""
    } else {
      "enclose a hole () at {holes.join(" ")}, and "
    }

    expect words
      == "Refused: trading {taken} for {typed} would {enclose}split off !! {cut_off.join(" ")}."
    return words
  }

  none
}

test "a refusal's words and picture agree on the squares" (
  pattern: Pattern,
  seed: u16,
  pushes: u8,
) {
  tile = wandered(pattern, seed, pushes)
  before = tile_shown(tile)
  for square in tile.border() { _ = read_refusal(tile, before, label(square)) }
}

test "a push that would close two holes at once shows both" {
  tile = after_pushes(:slide, "q12 n6 n5 o5 m5")
  expect read_refusal(tile, tile_shown(tile), "n11")
    == "Refused: trading n5 for n11 would enclose a hole () at m11 o11, and split off !! m5 o5."
}

test "the marks on a floor are on the tile and its limbs" (
  pattern: Pattern,
  seed: u16,
  pushes: u8,
) {
  tile = wandered(pattern, seed, pushes)
  limbs = anatomy.of(tile.squares).limbs.flat_map(limb => limb.map(label))
  expect tile_shown(tile) == Set.of(tile.squares.map(label))
  expect Set.of(showing(picture.floor(tile, :plain), "@@")) == Set.of(limbs)
}

test "a tile that has crept past where the labels repeat is pushed by the labels that are shown" {
  var state = halls()
  for step in 1..=13 {
    for y in 0..6 { _ = state.push(1, "ann", Square { x: -step, y }, 1) }
  }

  for step in 1..=9 {
    for x in -13..-7 { _ = state.push(1, "ann", Square { x, y: -step }, 1) }
  }

  (typed, taken) = each(("W98", "c98"), ("d2", "X2"), ("Z96", "Z3"), ("a4", "a97"))
  before = tile_shown(state.room(1).tile)
  push = state.push(1, "ann", named(state.room(1).tile, typed), 1)
  after = tile_shown(state.room(1).tile)
  expect push_news("ann", 1, push).to_maker
    == "You pushed out {typed}, and every copy gave up its {taken}."
  expect after.difference(before).keys() == [typed] and before.difference(after).keys() == [taken]
}
