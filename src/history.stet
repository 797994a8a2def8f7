// What players are told about a floor's past.
import ./picture { Style }
import ./state { Deed, MissingStep, RoomNumber, State, StepNumber }
import ./view { label }

const page_size = 20

// Lists a floor's kept steps that are numbered `from` or lower.
pub fn list(state: State, room: RoomNumber, from: StepNumber) -> Text {
  steps = state.steps(room, from, page_size + 1)
  var lines =
    steps.first_items(page_size).map(((number, deed)) => "Step {number}: {describe(deed)}.")
  if steps.get(page_size) is some((older, _)) { lines.push("Older: history {older}") }
  lines.join("\n")
}

fn describe(deed: Deed) -> Text {
  match deed {
    :began => "the floor's history begins"
    :pushed(player, push) => {
      waking = push.colony.map(colony => ", and woke the lizard of room {colony}") else ""
      "{player} pushed out {label(push.added)}, giving up {label(push.taken)}{waking}"
    }
    :restored(player, number) => "{player} restored step {number}"
    :mirrored(player) => "{player} mirrored the tile"
  }
}

pub fn show(state: State, room: RoomNumber, number: StepNumber, style: Style) -> Text {
  step = state.step(room, number) catch missing { return explain(missing) }
  "Room {room} at step {number}.\n{picture.floor(step.tile, style)}"
}

// The lizard that paved a room, just as it woke.
pub fn lizard(state: State, room: RoomNumber, style: Style) -> Text {
  origin =
    state.room(room).origin else return "Room {room} is a founding hall, so no lizard paved it."
  number =
    origin.step_number else return "The lizard of room {room} woke before floors had histories."
  step = state.step(origin.parent, number) catch _ { panic("a waking is never forgotten") }
  :pushed(player, _) = step.deed else panic("only a push wakes a lizard")
  heading =
    "The lizard of room {room} was woken by {player} in room {origin.parent}, at step {number}."
  "{heading}\n{picture.floor(step.tile, style)}"
}

pub fn explain(missing: MissingStep) -> Text {
  match missing {
    :yet_to_come(number) => "This floor has no step {number}. Try: history"
    :forgotten(number) => "Step {number} is forgotten. Try: history"
  }
}
