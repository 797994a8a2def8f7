// Lets tests make the floors that they use, without a server.
import ./sketch { named }
import ./state { insert_room, Origin, Room, RoomNumber, State }

pub fn halls() -> State {
  var state = State()
  state.pave_halls()
  state
}

// The halls, and then a room for each of these parents.
pub fn with_parents(parents: [Int]) -> State {
  var state = halls()
  for index, parent in parents {
    origin = Origin { parent, outline: "{index}" }
    insert_room(edit state, index + 4, Room { tile: state.room(parent).tile, origin })
  }

  state
}

// Makes the pushes, and returns the rooms that lizards walked to.
pub fn play(edit state: State, room: RoomNumber, player: Str, labels: Str) -> List<RoomNumber> {
  var colonies = List<RoomNumber>()
  for label in labels.words() {
    push = state.push(room, player, named(state.room(room).tile, label), 1)
    if push.colony is some(colony) { colonies.push(colony) }
  }

  colonies
}
