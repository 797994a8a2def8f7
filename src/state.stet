// The saved rooms, and the rules that every change to them has to follow.
import server/saved_state
import server/store
import ./anatomy
import ./grid { Square }
import ./lizard
import ./pattern { Pattern }
import ./tile { Tile }

pub const max_rooms = 100_000

pub type RoomNumber = Int where 1 <= it <= max_rooms

// Where a room's lizard came from, and its outline when it woke.
pub data Origin { parent: RoomNumber, outline: Text }

pub data Room {
  tile: Tile,
  origin: Origin? = none,    // A founding hall has none.
  is_resting: Bool = false,  // A lizard has left, and the tile has been well-formed ever since.
}

pub data RoomIndexes { parent: store.Index<RoomNumber>, outline: store.Index<Text> }

pub RoomIndexes is store.Indexes<RoomNumber, Room> {
  fn add_keys(edit self, _number: RoomNumber, room: Room) {
    origin = room.origin else return
    @parent.add(origin.parent)
    @outline.add_unique(origin.outline)
  }
}

// Rooms are paved in the order of their numbers. An empty room has no row.
pub type State {
  pub readonly rooms: store.Table<RoomNumber, Room, store.InMemory, RoomIndexes> =
    store.Table(max_rows: max_rooms),
}

pub State is store.Tables

pub const database = saved_state.Database<State>.new()

pub fn State.new() -> State { State {} }

// Every floor's tile is one piece with no holes.
spec fn State.is_whole(self) -> Bool {
  every number: RoomNumber {
    if @rooms.row(number) is some(room) { room.tile.is_whole() }
  }
}

pub proof fn new_state_is_whole() { claim State().is_whole() }

pub State is saved_state.Stored {
  fn rules(before: State, after: State, edit tx: saved_state.Tx) {
    is_kept = after.rooms.all_changes(before.rooms, (_, _, room) => room is not none)
    keeps_floors = tx.keeps_rule("a floor is never lost", is_kept)
    proved require keeps_floors

    is_in_family = after.rooms.all_changes(before.rooms, (_, old_room, new_room) => {
      room = new_room else return true
      if old_room is some(was) {
        return room.origin == was.origin and room.tile.pattern == was.tile.pattern
      }

      origin = room.origin else return before.rooms.size() == 0
      before.rooms.get(origin.parent) is some(parent) and parent.tile.pattern == room.tile.pattern
    })

    keeps_family = tx.keeps_rule(
      "a floor descends from an older one, and keeps its place in the family",
      is_in_family,
    )
    proved require keeps_family

    if not tx.skips_proof {
      proved require if before.is_whole() { after.is_whole() }
    }
  }
}

// For a room that's known to be paved.
pub fn State.room(self, number: RoomNumber) -> Room {
  @rooms.get(number) else panic("a floor is never lost")
}

// Paves a founding hall for each pattern, unless that was done on an earlier run.
pub fn State.pave_halls(edit self) {
  if @rooms.size() > 0 { return }
  for index, pattern in Pattern.all { @rooms.insert(index + 1, Room { tile: Tile(pattern) }) }
}

// Whether a lizard can wake in a room, or else why not.
pub type Readiness = unformed | resting | twin_of(RoomNumber) | no_empty_room | ready

pub fn State.readiness(self, room: Room) -> Readiness {
  if not anatomy.of(room.tile.squares).is_lizard() { return :unformed }
  if room.is_resting { return :resting }
  if @rooms.find(it => it.outline, lizard.outline(room.tile)) is some((twin, _)) {
    return :twin_of(twin)
  }

  if @rooms.size() >= max_rooms { :no_empty_room } else { :ready }
}

// What a push did. If it woke a lizard, `colony` is the room that the lizard walked to.
pub data Push { added: Square, taken: Square, colony: RoomNumber? }

// `seed` chooses the variant, if a lizard wakes.
pub fn State.push(edit self, number: RoomNumber, square: Square, seed: u64) -> Push {
  claim if fails { identical(self, old self) }
  claim if succeeds {
    @room(number).tile == (old self).room(number).tile.pushed(square)
  }

  // **Waking.** Only a well-formed shape wakes, and its lizard takes a room that was empty.
  claim if succeeds and result.colony is some(colony) {
    anatomy.of(@room(number).tile.squares).is_lizard()
      and not (old @rooms).has(colony)
      and @rooms.has(colony)
      and @room(colony).origin?.parent == number
  }

  // No other room is paved, lost or changed.
  claim if succeeds {
    every other: RoomNumber {
      if other != number and other != result.colony { @rooms.get(other) == (old @rooms).get(other) }
    }
  }

  var room = @room(number), colony: RoomNumber? = none
  taken = room.tile.matching(square)
  room.tile = room.tile.pushed(square)
  match @readiness(room) {
    :unformed => room.is_resting = false
    :resting | :twin_of(_) | :no_empty_room => {}
    :ready => {
      colony = @colonize(number, room.tile, seed)
      room.is_resting = true
    }
  }

  @rooms.put(number, room)
  Push { added: square, taken, colony }
}

fn State.colonize(edit self, parent: RoomNumber, tile: Tile, seed: u64) -> RoomNumber {
  empty_room = @rooms.size() + 1
  origin = Origin { parent, outline: lizard.outline(tile) }
  @rooms.insert(empty_room, Room { tile: lizard.variant(tile, seed), origin })
  empty_room
}
