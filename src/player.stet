// Carries out one player's commands.
import ./directory
import ./protocol { Command }
import ./state { database, RoomNumber }
import ./wording

pub type Player { room: RoomNumber = 1 }

pub fn Player.new() -> Player { Player {} }

// Returns the reply.
pub fn Player.run(edit self, command: Command) -> Text {
  match command {
    :look => @look()
    :go(room) => @go(room)
    :rooms(from) => directory.list_rooms(database.state(), from)
    :help => protocol.help
    :quit => "Goodbye."
  }
}

pub fn Player.look(self) -> Text { wording.room(@room, database.state().room(@room)) }

fn Player.go(edit self, room: RoomNumber) -> Text {
  if not database.state().rooms.has(room) { return "Room {room} is still empty. Try: rooms" }
  @room = room
  @look()
}
