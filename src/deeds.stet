// What a player can do to a floor. Each deed that's accepted is the floor's next step.
part of state

// ## Pushing

// Whether a lizard can wake in a room, or else why not.
pub type Readiness = unformed | resting | twin_of(RoomNumber) | no_empty_room | ready

pub fn State.readiness(self, room: Room) -> Readiness {
  spec is_formed = is_well_formed(room.tile.squares)
  spec is_alert = is_formed and not room.is_resting

  claim match result {
    :unformed => not is_formed
    :resting => is_formed and room.is_resting
    :twin_of(twin) => is_alert and @came_from(twin, outlines.of(room.tile.squares))
    :no_empty_room =>
      is_alert and not @has_woken(outlines.of(room.tile.squares)) and @rooms.size() >= 100_000
    :ready =>
      is_alert and not @has_woken(outlines.of(room.tile.squares)) and @rooms.size() < 100_000
  }

  if not anatomy.of(room.tile.squares).is_lizard() { return :unformed }
  if room.is_resting { return :resting }
  if @rooms.find(it => it.outline, outlines.of(room.tile.squares)) is some((twin, _)) {
    return :twin_of(twin)
  }

  if @rooms.size() >= max_rooms { :no_empty_room } else { :ready }
}

// `seed` chooses the variant, if a lizard wakes.
pub fn State.push(edit self, number: RoomNumber, player: Str, square: Square, seed: u64) -> Push {
  spec was = (old self).room(number)

  // **Pushing.** A room accepts just the pushes that its tile does, and passes on the same refusal.
  claim succeeds == (was.tile.pushed(square) succeeds)
  claim if was.tile.pushed(square) fails refusal { fails refusal }
  claim if fails { identical(self, old self) }
  claim if succeeds { @room(number).tile == was.tile.pushed(square) }
  claim if succeeds {
    result.added == square
      and is_only_loss(result.taken, was.tile.squares, @room(number).tile.squares)
  }

  // **Waking.** A lizard wakes exactly when the shape is well-formed and has never woken, the floor
  // isn't resting, and a room is empty.
  claim if succeeds {
    (result.colony is not none)
      == (is_well_formed(@room(number).tile.squares)
        and not was.is_resting
        and not (old self).has_woken(outlines.of(@room(number).tile.squares))
        and (old @rooms).size() < 100_000)
  }

  // **Colonizing.** It takes the first empty room, and paves it with a variant that's free to wake.
  claim if succeeds and result.colony is some(colony) {
    colony == (old @rooms).size() + 1
      and not (old @rooms).has(colony)
      and @rooms.has(colony)
      and @room(colony).origin?.parent == number
      and @came_from(colony, outlines.of(@room(number).tile.squares))
      and @room(colony).tile == variants.of(@room(number).tile, seed)
      and not @room(colony).is_resting
  }

  // **Resting.** A floor rests from when its lizard leaves until its shape is unmade.
  claim if succeeds {
    @room(number).is_resting
      == (result.colony is not none
        or (was.is_resting and is_well_formed(@room(number).tile.squares)))
  }

  // **History.** The push is the floor's next step, under this player's name.
  claim if succeeds {
    @room(number).step_number == was.step_number + 1
      and @room(number).deed is :pushed(name, push)
      and name == player
      and push == result
  }

  // No other room is paved, lost or changed.
  claim if succeeds {
    every other: RoomNumber {
      if other != number and other != result.colony { @rooms.get(other) == (old @rooms).get(other) }
    }
  }

  room = @room(number)
  tile = room.tile.pushed(square)
  readiness = @readiness(Room { ..room, tile })
  colony = if readiness is :ready { @colonize(number, tile, seed) } else { none }
  is_resting = readiness is :ready | :resting
  push = Push { added: square, taken: room.tile.matching(square), colony }
  @add_step(number, Step { tile, is_resting, deed: :pushed(player, push) })
  push
}

fn State.colonize(edit self, parent: RoomNumber, tile: Tile, seed: u64) -> RoomNumber {
  empty_room = @rooms.size() + 1
  step_number = @room(parent).step_number + 1
  origin = Origin { parent, outline: outlines.of(tile.squares), step_number }
  @rooms.insert(empty_room, Room { tile: variants.of(tile, seed), origin })
  empty_room
}

// ## Restoring and mirroring

// The floor already has the tile that a restore would give it, or the squares that a mirror would.
pub data SameShape {}

pub fn State.restore(edit self, number: RoomNumber, player: Str, step_number: StepNumber) {
  spec was = (old self).room(number)
  spec wanted = (old self).kept(number, step_number)

  // **Refusals.** Any kept step can be restored, unless the floor has both its squares and its way
  // of turning already.
  claim succeeds
    == (wanted is some(step)
      and not (are_same_squares(step.tile.squares, was.tile.squares)
        and step.tile.pattern == was.tile.pattern))
  claim if fails { identical(self, old self) }

  // **Restoring.** The floor gets that step's tile and its rest, as a new step by this player.
  claim if succeeds and wanted is some(step) {
    @room(number).tile == step.tile
      and @room(number).is_resting == step.is_resting
      and @room(number).step_number == was.step_number + 1
      and @room(number).deed is :restored(name, restored)
      and name == player
      and restored == step_number
  }

  // **Faithfulness.** Even if the restore is refused, every push now takes the square that it would
  // have taken at that step.
  claim if wanted is some(step) {
    every square: Square {
      @room(number).tile.matching(square) == step.tile.matching(square)
    }
  }

  // No other room is paved, lost or changed.
  claim every other: RoomNumber {
    if other != number { @rooms.get(other) == (old @rooms).get(other) }
  }

  step = @step(number, step_number)
  if step.tile == @room(number).tile { fail SameShape {} }
  @add_step(number, Step { ..step, deed: :restored(player, step_number) })
}

pub fn State.mirror(edit self, number: RoomNumber, player: Str) {
  spec was = (old self).room(number)

  // **Refusals.** Any floor can be mirrored, unless its tile is its own mirror image.
  claim fails == is_mirror_image(was.tile.squares, was.tile.squares)
  claim if fails { identical(self, old self) }

  // **Mirroring.** The tile is turned over and the floor rests as it did, as a new step by this
  // player.
  claim if succeeds {
    @room(number).tile == was.tile.mirrored()
      and @room(number).is_resting == was.is_resting
      and @room(number).step_number == was.step_number + 1
      and @room(number).deed is :mirrored(name)
      and name == player
  }

  // No lizard wakes, and no other room is lost or changed.
  claim every other: RoomNumber {
    if other != number { @rooms.get(other) == (old @rooms).get(other) }
  }

  room = @room(number)
  tile = room.tile.mirrored()
  if tile.has_same_squares(room.tile) { fail SameShape {} }
  @add_step(number, Step { tile, is_resting: room.is_resting, deed: :mirrored(player) })
}
