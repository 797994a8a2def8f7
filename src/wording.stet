// What players are told about a room.
import ./picture
import ./state { Room, RoomNumber }

pub fn room(number: RoomNumber, shown: Room) -> Text {
  "Room {number}, repeated by {shown.tile.pattern.title}.\n{picture.floor(shown.tile)}"
}
