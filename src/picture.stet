// Draws floors as text, with two characters for each square so that it looks square.
import ./anatomy
import ./grid { Rectangle, Square }
import ./pattern { Block, home }
import ./tile { Damage, Tile }
import ./view

table Paint | text: Str {
  tile      | "##"
  limb      | "@@"
  sand      | ". "
  moss      | "//"
  slate     | "--"
  clay      | "::"
  water     | "~~"
  heather   | "''"
  cut_off   | "!!"
  enclosed  | "()"
}

// The paints for the other copies. The last two are for when limbs reach past the nearest ones.
const shades: [Paint; 6] = [:sand, :moss, :slate, :clay, :water, :heather]

// The tile with its limbs picked out, among the copies that surround it.
pub fn floor(tile: Tile) -> Text {
  shown = view.around(tile.squares)
  paints = shade_copies(touching_copies(tile, shown))
  limbs = anatomy.of(tile.squares).limbs
  draw(shown, square => {
    if limbs.any(limb => limb.has(square)) { return :limb }
    block = tile.copy_at(square)
    if block == home { :tile } else { paints.get(block) else panic("each copy in view is shaded") }
  })
}

// The shape that a refused push would have left, by itself, with the squares at fault marked.
pub fn damaged(damage: Damage) -> Text {
  draw(Rectangle.around(damage.shape, 1), square => {
    if damage.cut_off.has(square) { return :cut_off }
    if damage.enclosed.has(square) { return :enclosed }
    if damage.shape.has(square) { :tile } else { :sand }
  })
}

// For each copy in view, the others that it's seen to touch.
fn touching_copies(tile: Tile, shown: Rectangle) -> Map<Block, Set<Block>> {
  owners = Map.of(shown.squares(), square => (square, tile.copy_at(square)))
  var touching = Map<Block, Set<Block>>()
  for square, block in owners {
    edit others = touching.get_or_insert(block, Set())
    for next in square.neighbors() {
      if owners.get(next) is some(other) and other != block { others.add(other) }
    }
  }

  touching
}

// Gives copies that touch different shades. On any flat map some country has at most five
// neighbors, so if that one is always left for last, six shades are enough.
fn shade_copies(touching: Map<Block, Set<Block>>) -> Map<Block, Paint> {
  var remaining = touching.entry_list(), set_aside = List<MapEntry<Block, Set<Block>>>()
  while remaining.find_min_by(entry => entry.value.size) is some(index) {
    loneliest = remaining.swap_remove(index)
    for edit entry in remaining { entry.value.swap_remove(loneliest.key) }
    set_aside.push(loneliest)
  }

  var paints = Map<Block, Paint>()
  for MapEntry { key: block, value: others } in reverse set_aside {
    taken = others.filter_map(other => paints.get(other))
    usual = shades[block.column.floor_mod(2) + 2 * block.row.floor_mod(2)]
    spare = shades.last_where(shade => not taken.has(shade)) else panic("six shades are enough")
    paints[block] = if taken.has(usual) { spare } else { usual }
  }

  paints
}

fn draw(shown: Rectangle, paint_at: fn(Square) -> Paint) -> Text {
  var letters: Text = "  "
  for x in shown.left..=shown.right { letters.add(" {view.column_label(x)}") }

  var rows = ""
  for y in shown.top..=shown.bottom {
    number = "{view.row_label(y)}"
    rows.add("{number.pad_start(2)} ")
    for x in shown.left..=shown.right { rows.add(paint_at(Square { x, y }).text) }
    rows.add(" {number}\n")
  }

  "{letters}\n{rows}{letters}"
}
