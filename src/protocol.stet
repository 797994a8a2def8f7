// What a player may type.
import ./state { RoomNumber }

pub const max_line_size = 1_024

pub type Command =
  | look
  | push(label: Text)
  | go(RoomNumber)
  | rooms(from: RoomNumber)
  | families
  | family(top: RoomNumber, from: RoomNumber)
  | help
  | quit

pub const help = """
  look          show the floor
  push SQUARE   grow the tile into a square beside it, as in: push q9
  go N          walk to room N
  rooms [N]     list the paved rooms, from room N on
  tree [N]      show the family tree of every floor, or of room N
  help          show this again
  quit          leave
  """

pub fn parse(line: Str) -> Command? {
  match line.words().list() {
    ["look"] => :look
    ["push", label] => :push(label)
    ["go", room] => :go(try parse_room(room))
    ["rooms"] => :rooms(1)
    ["rooms", from] => :rooms(try parse_room(from))
    ["tree"] => :families
    ["tree", top] => :family(try parse_room(top), 1)
    ["tree", top, from] => :family(try parse_room(top), try parse_room(from))
    ["help"] => :help
    ["quit"] => :quit
    else => none
  }
}

fn parse_room(word: Str) -> RoomNumber? { RoomNumber.of(try word.parse_digits(10)) }

expect parse("  rooms   21 ") == :rooms(21)
expect parse(each("rooms 0", "rooms -1", "rooms 100001", "rooms 99999999999999999999")) is none
