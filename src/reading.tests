// Lets tests read pictures, listings and news as a player does.

pub const unformed = "\nBody: 22 squares (needs 12). Limbs @@: 4 (needs 5).\n"

pub const resting =
  "\nThis floor's lizard has left. To wake another, unmake it and form a new one.\n"

pub const first_step = "Step 0: the floor's history begins.\n"

// The labels of the squares that have one of these marks, in reading order.
pub fn showing(drawn: Str, marks: Str) -> List<Text> {
  lines = drawn.lines()
  var found = List<Text>()
  for line in lines[1..lines.size - 1] {
    for at in 3..lines[0].size by 2 {
      if marks.words().has(line[at..at + 2]) {
        found.push("{lines[0][at..at + 1]}{line[..2].trim()}")
      }
    }
  }

  found
}

// The picture of a floor in a reply, with the line ending after it.
pub fn picture_in(reply: Str) -> Text {
  rows = reply.lines().filter(line => line[0] == ' ' or line[0].is_digit())
  expect rows.size >= 20
  "{rows.join("\n")}\n"
}

// The labels of the tile's squares in a reply's picture.
pub fn tile_in(reply: Str) -> Set<Text> { Set.of(showing(picture_in(reply), "## @@")) }

// The labels of the plain square, with some added and others taken.
pub fn square_with(added: Str, taken: Str) -> Set<Text> {
  var labels = Set<Text>()
  for column in "k l m n o p".words() {
    for row in 7..=12 { labels.add("{column}{row}") }
  }

  for label in added.words() { labels.add(label) }
  for label in taken.words() { labels.swap_remove(label) }
  labels
}

pub fn listed_steps(listing: Str) -> List<Int> {
  listing.lines().filter_map(line => line.strip_prefix("Step ")?.cut(':').0.to_int())
}

// The steps that a player heard of, oldest first, as in "ann restored step 0".
pub fn deeds_heard(player: Str, heard: Str) -> List<Text> {
  heard.lines().filter_map(line => deed_in(line.replace("You ", "{player} ").trim_prefix("* ")))
}

pub fn deed_in(line: Str) -> Text? {
  if not [" pushed out ", " restored step ", " mirrored "].any(verb => line.contains(verb)) {
    return none
  }

  line.cut(',').0.trim_suffix(".")
}
