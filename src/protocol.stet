// What a player may type.
import ./anatomy { min_body_size, min_limb_size, min_limbs }
import ./state { RoomNumber, StepNumber }

pub const max_line_size = 1_024
pub const max_name_size = 20

pub type Command =
  | look
  | push(label: Text)
  | mirror
  | history(from: StepNumber)
  | show(StepNumber)
  | restore(StepNumber)
  | lizard(RoomNumber)
  | go(RoomNumber)
  | rooms(from: RoomNumber)
  | families
  | family(top: RoomNumber, from: RoomNumber)
  | who
  | say(Text)
  | watch(is_on: Bool)
  | color(is_on: Bool)
  | help
  | quit

pub const help = """
  look          show the floor
  push SQUARE   grow the tile into a square beside it, as in: push q9
  mirror        turn the tile over, left for right
  history [N]   list this floor's steps, from step N back
  show N        draw this floor as it was at step N
  restore N     put this floor back as it was at step N, for everyone
  lizard N      draw the lizard that paved room N, and say who woke it
  go N          walk to room N
  rooms [N]     list the paved rooms, from room N on
  tree [N]      show the family tree of every floor, or of room N
  who           list who is in which room
  say WORDS     speak to your room
  watch on|off  redraw the floor when others push, or don't
  color on|off  draw the floor in a terminal's colors, or don't
  help          show this again
  quit          leave

  The floor is paved with copies of the tile ##. When you push out a square, every
  copy gives up the matching one. To undo a push, push the square that it took.
  The tile has to stay in one piece, with no holes.

  A lizard wakes when the tile has a body of {min_body_size} squares, at least two thick, and
  {min_limbs} limbs @@. A limb is {min_limb_size} or more squares, one thick, with a free end.
  On a plain square, a good start is to push q8, r8 and s8.
  """

pub fn parse(line: Str) -> Command? {
  words = line.words().list()
  match words {
    ["look"] => :look
    ["push", label] => :push(label)
    ["mirror"] => :mirror
    ["history"] => :history(Int.max_value())
    ["history", from] => :history(try parse_step(from))
    ["show", step] => :show(try parse_step(step))
    ["restore", step] => :restore(try parse_step(step))
    ["lizard", room] => :lizard(try parse_room(room))
    ["go", room] => :go(try parse_room(room))
    ["rooms"] => :rooms(1)
    ["rooms", from] => :rooms(try parse_room(from))
    ["tree"] => :families
    ["tree", top] => :family(try parse_room(top), 1)
    ["tree", top, from] => :family(try parse_room(top), try parse_room(from))
    ["who"] => :who
    ["say", _, ..] => :say(try parse_speech(words[1..].join(" ")))
    ["watch", setting] => :watch(try parse_switch(setting))
    ["color", setting] => :color(try parse_switch(setting))
    ["help"] => :help
    ["quit"] => :quit
    else => none
  }
}

fn parse_room(word: Str) -> RoomNumber? { RoomNumber.of(try word.parse_digits(10)) }

fn parse_step(word: Str) -> StepNumber? { StepNumber.of(try word.parse_digits(10)) }

table parse_switch(word: Str) -> Bool? {
  "on"  => true
  "off" => false
  else  => none
}

// A control character could take over a listener's terminal, or pass for somebody else's line.
fn parse_speech(text: Str) -> Text? {
  if text.chars.any(char => char.is_unsafe_to_print()) { none } else { text }
}

// Names are in lower case, so a line that starts with one can't pass for the server's own.
pub fn parse_name(line: Str) -> Text? {
  name = line.trim().lower_ascii()
  is_plain = name.bytes.all(byte => byte is 'a'..='z' | '0'..='9')
  if is_plain and 1 <= name.size <= max_name_size { name } else { none }
}

expect parse_name(" Ann2 ") == "ann2"
expect parse_name(each("", "ann lee", "*", "abcdefghijklmnopqrstu")) is none
expect parse("say  olé,\tlizard") == :say("olé, lizard")

expect parse(each("say", "say \u{1b}[2J", "say \u{9b}2J", "say \u{202e}x", "watch maybe", "color"))
  is none

expect parse("  rooms   21 ") == :rooms(21)
expect parse(each("rooms 0", "rooms -1", "rooms 100001", "rooms 99999999999999999999")) is none
expect parse("history 0") == :history(0)
expect parse(each("history x", "history -1", "history 1 2", "history 9223372036854775808")) is none
expect parse(each("show", "show -1", "show +1", "show 1.0", "restore", "restore x")) is none
expect parse(each("lizard", "lizard 0", "lizard 100001")) is none
expect parse(each("mirror 2", "mirror left")) is none
