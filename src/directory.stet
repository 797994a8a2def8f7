// The listings that visitors browse: the rooms, who is in them, and their family tree.
import ./pattern { founding_patterns }
import ./state { RoomNumber, State }

const page_size = 20
const max_generations = 6  // How far a tree goes up or down before it says how to see more.

const colors: List<Text> = [
  "Amber", "Jade", "Cobalt", "Russet", "Ivory", "Saffron", "Indigo", "Copper", "Olive", "Crimson",
  "Pearl", "Ochre", "Violet",
]

const species: List<Text> = [
  "Gecko", "Skink", "Anole", "Iguana", "Agama", "Monitor", "Basilisk", "Tegu", "Chameleon",
  "Whiptail", "Goanna",
]

// A room's number, and a name that makes it easier to remember.
fn title(number: RoomNumber) -> Text {
  "{number}, {colors[(number - 1) % colors.size]} {species[(number - 1) % species.size]}"
}

pub fn describe(state: State, number: RoomNumber) -> Text {
  room = state.room(number)
  descent: Text = if room.origin is some(origin) {
    "child of room {origin.parent}"
  } else {
    "a founding hall"
  }

  "Room {title(number)}: {descent}, repeated by {room.tile.pattern.title}."
}

pub fn list_rooms(state: State, from: RoomNumber) -> Text {
  var lines = state.rooms.all().from(from).limit(page_size).map(row => describe(state, row.key()))
  paved = state.rooms.size()
  more: Text = if from + page_size <= paved { " For more: rooms {from + page_size}" } else { "" }
  lines.push("{paved} rooms are paved.{more}")
  lines.join("\n")
}

// The people have to be in the order of their rooms.
pub fn list_people(people: [(RoomNumber, Text)]) -> Text {
  people
    .chunks_by(person => person.0)
    .map(group => "Room {title(group[0].0)}: {group.map(person => person.1).join(", ")}")
    .join("\n")
}

// The family of each founding hall. `here` is the visitor's own room.
pub fn all_families(state: State, here: RoomNumber) -> Text {
  List.filled_by(founding_patterns.size, index => family(state, index + 1, 1, here)).join("\n")
}

// A room's ancestors and descendants, without its children whose numbers are below `from`.
pub fn family(state: State, top: RoomNumber, from: RoomNumber, here: RoomNumber) -> Text {
  var tree = Tree { here }
  if ancestry(state, top) is some(line) { tree.lines.push(line) }
  tree.lines.push(tree.entry(state, top))
  tree.add_children(state, top, from, "", 1)
  tree.lines.join("\n")
}

fn ancestry(state: State, number: RoomNumber) -> Text? {
  var ancestors = List<Text>(), oldest = number
  while state.room(oldest).origin is some(origin) {
    if ancestors.size == max_generations {
      ancestors.push("(more: tree {oldest})")
      break
    }

    oldest = origin.parent
    ancestors.push("{oldest}")
  }

  if ancestors.is_empty() { none } else { "Ancestors: {ancestors.reversed().join(" > ")}" }
}

type Tree { here: RoomNumber, lines: List<Text> = [] }

fn Tree.entry(self, state: State, number: RoomNumber) -> Text {
  room = state.room(number)
  note: Text = if room.origin is none { " ({room.tile.pattern.title})" } else { "" }
  "{title(number)}{note}{if number == @here { "  <- you are here" } else { "" }}"
}

// Wherever this cuts the tree short, it gives the command that carries on from there.
fn Tree.add_children(
  edit self,
  state: State,
  parent: RoomNumber,
  from: RoomNumber,
  indent: Str,
  generation: Int,
) {
  children = state.rooms.all_with_key(it => it.parent, parent).from(from).limit(page_size).keys()
  for index, child in children {
    if generation > max_generations or @lines.size >= page_size {
      return @lines.push("{indent}`- (more: tree {parent} {child})")
    }

    (branch, trunk) = if index == children.size - 1 { ("`- ", "   ") } else { ("|- ", "|  ") }
    @lines.push("{indent}{branch}{@entry(state, child)}")

    // allow(may-not-terminate): it goes no deeper than max_generations.
    @add_children(state, child, 1, indent + trunk, generation + 1)
  }
}
