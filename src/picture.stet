// Draws floors as text, with two characters for each square so that it looks square.
import ./anatomy
import ./grid { Rectangle, Square }
import ./pattern { Block, home }
import ./tile { Damage, Tile }
import ./view

pub type Style = plain | color

// In color, a square is its `mark` in black, on one of a terminal's 256 backgrounds.
table Paint | text: Str | mark: Str | background: Int {
  tile      | "##"      | "##"      | 220
  limb      | "@@"      | "@@"      | 214
  sand      | ". "      | "  "      | 187
  moss      | "//"      | "  "      | 65
  slate     | "--"      | "  "      | 238
  clay      | "::"      | "  "      | 131
  water     | "~~"      | "  "      | 67
  heather   | "''"      | "  "      | 139
  cut_off   | "!!"      | "!!"      | 196
  enclosed  | "()"      | "()"      | 51
}

// The paints for the other copies. The last two are for when limbs reach past the nearest ones.
const shades: [Paint; 6] = [:sand, :moss, :slate, :clay, :water, :heather]

// The tile with its limbs picked out, among the copies that surround it.
pub fn floor(tile: Tile, style: Style) -> Text {
  shown = view.around(tile.squares)
  paints = shade_copies(touching_copies(tile, shown))
  limbs = anatomy.of(tile.squares).limbs
  draw(shown, style, square => {
    if limbs.any(limb => limb.has(square)) { return :limb }
    block = tile.copy_at(square)
    if block == home { :tile } else { paints.get(block) else panic("each copy in view is shaded") }
  })
}

// The shape that a refused push would have left, by itself, with the squares at fault marked.
pub fn damaged(damage: Damage, style: Style) -> Text {
  draw(Rectangle.around(damage.shape, 1), style, square => {
    if damage.cut_off.has(square) { return :cut_off }
    if damage.enclosed.has(square) { return :enclosed }
    if damage.shape.has(square) { :tile } else { :sand }
  })
}

// For each copy in view, the others that it's seen to touch.
fn touching_copies(tile: Tile, shown: Rectangle) -> Map<Block, Set<Block>> {
  owners = Map.of(shown.squares(), square => (square, tile.copy_at(square)))
  var touching = Map<Block, Set<Block>>()
  for square, block in owners {
    edit others = touching.get_or_insert(block, Set())
    for next in square.neighbors() {
      if owners.get(next) is some(other) and other != block { others.add(other) }
    }
  }

  touching
}

// Gives copies that touch different shades. On any flat map some country has at most five
// neighbors, so if that one is always left for last, six shades are enough.
fn shade_copies(touching: Map<Block, Set<Block>>) -> Map<Block, Paint> {
  var remaining = touching.entry_list(), set_aside = List<MapEntry<Block, Set<Block>>>()
  while remaining.find_min_by(entry => entry.value.size) is some(index) {
    loneliest = remaining.swap_remove(index)
    for edit entry in remaining { entry.value.swap_remove(loneliest.key) }
    set_aside.push(loneliest)
  }

  var paints = Map<Block, Paint>()
  for MapEntry { key: block, value: others } in reverse set_aside {
    taken = others.filter_map(other => paints.get(other))
    usual = shades[block.column.floor_mod(2) + 2 * block.row.floor_mod(2)]
    spare = shades.last_where(shade => not taken.has(shade)) else panic("six shades are enough")
    paints[block] = if taken.has(usual) { spare } else { usual }
  }

  paints
}

fn draw(shown: Rectangle, style: Style, paint_at: fn(Square) -> Paint) -> Text {
  var letters: Text = "  "
  for x in shown.left..=shown.right { letters.add(" {view.column_label(x)}") }

  var rows = ""
  for y in shown.top..=shown.bottom {
    number = "{view.row_label(y)}"
    paints =
      List.filled_by(shown.right - shown.left + 1, at => paint_at(Square { x: shown.left + at, y }))
    rows.add("{number.pad_start(2)} {draw_row(paints, style)} {number}\n")
  }

  "{letters}\n{rows}{letters}"
}

fn draw_row(paints: [Paint], style: Style) -> Text {
  match style {
    :plain => paints.map(paint => paint.text).join("")
    :color => {
      var row = ""
      for run in paints.chunks_by(paint => paint) {
        row.add("\u{1b}[30;48;5;{run[0].background}m{run[0].mark.repeat(run.size)}")
      }

      "{row}\u{1b}[0m"
    }
  }
}
