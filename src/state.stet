// The saved rooms. Their histories are in steps.stet, what players do to them is in deeds.stet, and
// the rules that every change has to follow are in state_rules.stet.
part steps, deeds, state_rules

import server/saved_state
import server/store
import ./anatomy { is_well_formed }
import ./grid { Square }
import ./outlines
import ./pattern { founding_patterns }
import ./shapes { are_same_squares, is_mirror_image }
import ./tile { is_only_loss, Tile }
import ./variants

pub const max_rooms = 100_000

pub type RoomNumber = Int where 1 <= it <= max_rooms

// Where a room's lizard came from, and its outline when it woke.
pub data Origin {
  parent: RoomNumber,
  outline: Text,
  // The parent's step that woke it, unless that was before histories.
  step_number: StepNumber? = none,
}

// A floor as it is now, which is also its newest step (see `Room.newest_step`).
pub data Room {
  tile: Tile,
  origin: Origin? = none,  // A founding hall has none.
  // A floor rests from when its lizard leaves until a push unmakes the shape. A mirror leaves this
  // as it is, and a restore brings back its step's.
  is_resting: Bool = false,
  step_number: StepNumber = 0,
  deed: Deed = :began,
}

pub data RoomIndexes { parent: store.Index<RoomNumber>, outline: store.Index<Text> }

pub RoomIndexes is store.Indexes<RoomNumber, Room> {
  fn add_keys(edit self, _number: RoomNumber, room: Room) {
    origin = room.origin else return
    @parent.add(origin.parent)
    @outline.add_unique(origin.outline)
  }
}

// Rooms are paved in the order of their numbers. An empty room has no row.
pub type State {
  pub readonly rooms: store.Table<RoomNumber, Room, store.InMemory, RoomIndexes> =
    store.Table(max_rows: max_rooms),

  // These are on disk, so that starting the server doesn't read them.
  past_steps: store.Table<(RoomNumber, StepNumber), Step, store.OnDisk> = store.Table(),
}

pub State is store.Tables

pub const database = saved_state.Database<State>.new()

pub fn State.new() -> State { State {} }

// For a room that's known to be paved.
pub fn State.room(self, number: RoomNumber) -> Room {
  claim @rooms.row(number) == result

  @rooms.get(number) else panic("a floor is never lost")
}

// Paves a founding hall for each of the three patterns, unless that was done on an earlier run.
pub fn State.pave_halls(edit self) {
  if @rooms.size() > 0 { return }
  for index, pattern in founding_patterns { @rooms.insert(index + 1, Room { tile: Tile(pattern) }) }
}
