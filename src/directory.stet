// The listings that visitors browse.
import ./state { RoomNumber, State }

const page_size = 20

pub fn list_rooms(state: State, from: RoomNumber) -> Text {
  var lines = List<Text>()
  for row in state.rooms.all().from(from).limit(page_size) {
    lines.push("{row.key()} {row.value().tile.pattern.title}")
  }

  paved = state.rooms.size()
  more: Text = if from + page_size <= paved { " For more: rooms {from + page_size}" } else { "" }
  lines.push("{paved} rooms are paved.{more}")
  lines.join("\n")
}
