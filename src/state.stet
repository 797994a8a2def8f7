// The saved rooms, and the rules that every change to them has to follow.
import server/saved_state
import server/store
import ./grid { Square }
import ./pattern { Pattern }
import ./tile { Tile }

pub const max_rooms = 100_000

pub type RoomNumber = Int where 1 <= it <= max_rooms
pub data Room { tile: Tile }

// Rooms are paved in the order of their numbers. An empty room has no row.
pub type State {
  pub readonly rooms: store.Table<RoomNumber, Room> = store.Table(max_rows: max_rooms),
}

pub State is store.Tables

pub const database = saved_state.Database<State>.new()

pub State is saved_state.Stored {
  fn rules(before: State, after: State, edit tx: saved_state.Tx) {
    is_kept = after.rooms.all_changes(before.rooms, (_, _, room) => room is not none)
    tx.guard_rule("a floor is never lost", is_kept)
  }
}

// For a room that's known to be paved.
pub fn State.room(self, number: RoomNumber) -> Room {
  @rooms.get(number) else panic("a floor is never lost")
}

// Paves a founding hall for each pattern, unless that was done on an earlier run.
pub fn State.pave_halls(edit self) {
  if @rooms.size() > 0 { return }
  for index, pattern in Pattern.all { @rooms.insert(index + 1, Room { tile: Tile(pattern) }) }
}

// What a push did, and the room as it left it.
pub data Push { added: Square, taken: Square, room: Room }

pub fn State.push(edit self, number: RoomNumber, square: Square) -> Push {
  var room = @room(number)
  taken = room.tile.matching(square)
  room.tile = room.tile.pushed(square)
  @rooms.put(number, room)
  Push { added: square, taken, room }
}
