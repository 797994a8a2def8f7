// The saved rooms, and the rules that every change to them has to follow.
part steps, deeds

import server/saved_state
import server/store
import ./anatomy { is_well_formed }
import ./grid { Square }
import ./lizard
import ./pattern { founding_patterns }
import ./shapes { are_same_squares, is_mirror_image }
import ./tile { is_only_loss, Tile }

pub const max_rooms = 100_000

pub type RoomNumber = Int where 1 <= it <= max_rooms

// Where a room's lizard came from, and its outline when it woke.
pub data Origin {
  parent: RoomNumber,
  outline: Text,
  // The parent's step that woke it, unless that was before histories.
  step_number: StepNumber? = none,
}

// A floor as it is now, which is also its newest step (see `Room.newest_step`).
pub data Room {
  tile: Tile,
  origin: Origin? = none,  // A founding hall has none.
  // A floor rests from when its lizard leaves until a push unmakes the shape. A mirror leaves this
  // as it is, and a restore brings back its step's.
  is_resting: Bool = false,
  step_number: StepNumber = 0,
  deed: Deed = :began,
}

pub data RoomIndexes { parent: store.Index<RoomNumber>, outline: store.Index<Text> }

pub RoomIndexes is store.Indexes<RoomNumber, Room> {
  fn add_keys(edit self, _number: RoomNumber, room: Room) {
    origin = room.origin else return
    @parent.add(origin.parent)
    @outline.add_unique(origin.outline)
  }
}

// Rooms are paved in the order of their numbers. An empty room has no row.
pub type State {
  pub readonly rooms: store.Table<RoomNumber, Room, store.InMemory, RoomIndexes> =
    store.Table(max_rows: max_rooms),

  // These are on disk, so that starting the server doesn't read them.
  past_steps: store.Table<(RoomNumber, StepNumber), Step, store.OnDisk> = store.Table(),
}

pub State is store.Tables

pub const database = saved_state.Database<State>.new()

pub fn State.new() -> State { State {} }

// Every floor's tile is one piece with no holes, and so is each one that it could be restored to.
spec fn State.is_whole(self) -> Bool {
  (every number: RoomNumber {
    if @rooms.row(number) is some(room) { room.tile.is_whole() }
  })
    and every key: (RoomNumber, StepNumber) {
      if @past_steps.row(key) is some(step) { step.tile.is_whole() }
    }
}

// The paved rooms are numbered from 1, and none is skipped.
spec fn State.is_in_order(self) -> Bool {
  every number: RoomNumber {
    (@rooms.row(number) is not none) == (number <= @rooms.size())
  }
}

// Whether this room was paved by a lizard with this outline.
spec fn State.came_from(self, number: RoomNumber, outline: Str) -> Bool {
  @rooms.row(number) is some(room) and room.origin is some(origin) and origin.outline == outline
}

spec fn State.has_woken(self, outline: Str) -> Bool {
  any number: RoomNumber { @came_from(number, outline) }
}

// No outline has woken twice.
spec fn State.has_no_twins(self) -> Bool {
  every number: RoomNumber {
    every other: RoomNumber {
      if @rooms.row(number) is some(room)
          and room.origin is some(origin)
          and @came_from(other, origin.outline) {
        other == number
      }
    }
  }
}

// These are true at first, and `rules` has every change keep them true.
pub proof fn new_state_is_valid() {
  claim State().is_whole() and State().is_in_order() and State().has_no_twins()
  claim State().keeps_right_steps() and State().has_every_waking()
}

// Apart from the founding halls, a change paves at most one room, and only from a well-formed
// floor.
spec fn grows_by_one_lizard(before: State, after: State) -> Bool {
  (before.rooms.size() == 0 or after.rooms.size() <= before.rooms.size() + 1)
    and every number: RoomNumber {
      if before.rooms.row(number) is none and after.rooms.row(number)?.origin is some(origin) {
        after.rooms.row(origin.parent) is some(parent) and is_well_formed(parent.tile.squares)
      }
    }
}

pub State is saved_state.Stored {
  fn rules(before: State, after: State, edit tx: saved_state.Tx) {
    is_kept = after.rooms.all_changes(before.rooms, (_, _, room) => room is not none)
    keeps_floors = tx.keeps_rule("a floor is never lost", is_kept)
    proved require keeps_floors

    is_in_family = after.rooms.all_changes(before.rooms, (_, old_room, new_room) => {
      room = new_room else return true
      if old_room is some(was) {
        return room.origin == was.origin and room.tile.pattern.is_like(was.tile.pattern)
      }

      origin = room.origin else return before.rooms.size() == 0
      before.rooms.get(origin.parent) is some(parent) and parent.tile.pattern == room.tile.pattern
    })

    keeps_family = tx.keeps_rule(
      "a floor descends from an older one, and keeps its place in the family",
      is_in_family,
    )
    proved require keeps_family

    has_right_turns = after.rooms.all_changes(before.rooms, (number, old_room, new_room) => {
      (some(was), some(room)) = (old_room, new_room) else return true
      room.tile.pattern == was.tile.pattern or before.is_mirror_or_restore(number, was, room)
    })

    keeps_turns =
      tx.keeps_rule("only a mirror or a restore reverses quarter turns", has_right_turns)
    proved require keeps_turns

    if not tx.skips_proof {
      proved require if before.is_whole() { after.is_whole() }
      proved require if before.is_in_order() { after.is_in_order() }
      proved require if before.has_no_twins() { after.has_no_twins() }
      proved require grows_by_one_lizard(before, after)
      proved require if before.keeps_right_steps() { after.keeps_right_steps() }
      proved require if before.has_every_waking() { after.has_every_waking() }
      proved require keeps_the_past(before, after)
      proved require takes_one_step(before, after)
    }
  }
}

// For a room that's known to be paved.
pub fn State.room(self, number: RoomNumber) -> Room {
  claim @rooms.row(number) == result

  @rooms.get(number) else panic("a floor is never lost")
}

// Paves a founding hall for each of the three patterns, unless that was done on an earlier run.
pub fn State.pave_halls(edit self) {
  if @rooms.size() > 0 { return }
  for index, pattern in founding_patterns { @rooms.insert(index + 1, Room { tile: Tile(pattern) }) }
}
