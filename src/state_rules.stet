// The rules that every change to the saved state has to follow.
part of state

pub State is saved_state.Stored {
  fn rules(before: State, after: State, edit tx: saved_state.Tx) {
    keeps_floors = tx.keeps_rule("a floor is never lost", loses_no_floor(before, after))
    proved require keeps_floors

    keeps_family = tx.keeps_rule(
      "a floor descends from an older one, and keeps its place in the family",
      is_in_family(before, after),
    )
    proved require keeps_family

    keeps_patterns = has_right_patterns(before, after)
    tx.guard_rule(
      "a floor keeps its pattern, and only a mirror or a restore reverses its quarter turns",
      keeps_patterns,
    )

    if not tx.skips_proof {
      proved require keeps_patterns or restores_other_pattern(before, after)
      proved require keeps_rooms_valid(before, after)
      proved require keeps_histories_valid(before, after)
    }
  }
}

// These are true at first, and `rules` has every change keep them true.
pub proof fn new_state_is_valid() {
  claim State().is_whole() and State().is_in_order() and State().has_no_twins()
  claim State().keeps_right_steps() and State().has_every_waking()
}

// ## Checked at every save, and proved too

fn loses_no_floor(before: State, after: State) -> Bool {
  after.rooms.all_changes(before.rooms, (_, _, room) => room is not none)
}

// A floor keeps its origin. A new one descends from an older one, unless it's a founding hall.
fn is_in_family(before: State, after: State) -> Bool {
  after.rooms.all_changes(before.rooms, (_, old_room, new_room) => {
    room = new_room else return true
    if old_room is some(was) { return room.origin == was.origin }
    origin = room.origin else return before.rooms.size() == 0
    before.rooms.has(origin.parent)
  })
}

fn has_right_patterns(before: State, after: State) -> Bool {
  after.rooms.all_changes(before.rooms, (number, _, new_room) => {
    room = new_room else return true
    before.allows_pattern(number, room)
  })
}

// A new floor has its parent's pattern. From then on, only the way that its quarter turns go may
// change, and only in a new step that's a mirror or a restore and has just the tile that it gives.
fn State.allows_pattern(self, number: RoomNumber, room: Room) -> Bool {
  pattern = room.tile.pattern
  was = @rooms.get(number) else {
    origin = room.origin else return true
    return @rooms.get(origin.parent)?.tile.pattern == pattern
  }

  if pattern == was.tile.pattern { return true }
  if not pattern.is_like(was.tile.pattern) or room.step_number != was.step_number + 1 {
    return false
  }

  match room.deed {
    :mirrored(_) => room.tile == was.tile.mirrored()
    :restored(_, step_number) => @past_steps.get((number, step_number))?.tile == room.tile
    :began | :pushed(_, _) => false
  }
}

// The server never saves a step of another pattern, but a proof starts from any rows at all. So it
// leaves a restore of such a step to the check, which refuses to save it.
spec fn restores_other_pattern(before: State, after: State) -> Bool {
  any number: RoomNumber {
    before.rooms.row(number) is some(was)
      and after.rooms.row(number) is some(room)
      and room.deed is :restored(_, step_number)
      and before.past_steps.row((number, step_number))?.tile == room.tile
      and not room.tile.pattern.is_like(was.tile.pattern)
  }
}

// ## Proved of rooms

spec fn keeps_rooms_valid(before: State, after: State) -> Bool {
  (if before.is_whole() { after.is_whole() })
    and (if before.is_in_order() { after.is_in_order() })
    and (if before.has_no_twins() { after.has_no_twins() })
    and grows_by_one_lizard(before, after)
}

// Every floor's tile is one piece with no holes, and so is each one that it could be restored to.
spec fn State.is_whole(self) -> Bool {
  (every number: RoomNumber {
    if @rooms.row(number) is some(room) { room.tile.is_whole() }
  })
    and every key: (RoomNumber, StepNumber) {
      if @past_steps.row(key) is some(step) { step.tile.is_whole() }
    }
}

// The paved rooms are numbered from 1, and none is skipped.
spec fn State.is_in_order(self) -> Bool {
  every number: RoomNumber {
    (@rooms.row(number) is not none) == (number <= @rooms.size())
  }
}

// Whether this room was paved by a lizard with this outline.
spec fn State.came_from(self, number: RoomNumber, outline: Str) -> Bool {
  @rooms.row(number) is some(room) and room.origin is some(origin) and origin.outline == outline
}

spec fn State.has_woken(self, outline: Str) -> Bool {
  any number: RoomNumber { @came_from(number, outline) }
}

// No outline has woken twice.
spec fn State.has_no_twins(self) -> Bool {
  every number: RoomNumber {
    every other: RoomNumber {
      if @rooms.row(number) is some(room)
          and room.origin is some(origin)
          and @came_from(other, origin.outline) {
        other == number
      }
    }
  }
}

// Apart from the founding halls, a change paves at most one room, and only from a well-formed
// floor.
spec fn grows_by_one_lizard(before: State, after: State) -> Bool {
  (before.rooms.size() == 0 or after.rooms.size() <= before.rooms.size() + 1)
    and every number: RoomNumber {
      if before.rooms.row(number) is none and after.rooms.row(number)?.origin is some(origin) {
        after.rooms.row(origin.parent) is some(parent) and is_well_formed(parent.tile.squares)
      }
    }
}

// ## Proved of histories
// These repeat the number in NOTES.md, so that a slip in the constant can't change them too.

spec fn keeps_histories_valid(before: State, after: State) -> Bool {
  (if before.keeps_right_steps() { after.keeps_right_steps() })
    and (if before.has_every_waking() { after.has_every_waking() })
    and keeps_the_past(before, after)
    and takes_one_step(before, after)
}

// The step that a floor keeps under this number, if any.
spec fn State.kept(self, number: RoomNumber, step_number: StepNumber) -> Step? {
  room = try @rooms.row(number)
  if step_number < room.step_number { return @past_steps.row((number, step_number)) }
  if step_number > room.step_number { return none }
  Step { tile: room.tile, is_resting: room.is_resting, deed: room.deed }
}

spec fn Step.colony(self) -> RoomNumber? {
  if @deed is :pushed(_, push) { push.colony } else { none }
}

// Each floor has step 0 and its newest 1,000, and any older one that it has woke a lizard.
spec fn State.keeps_right_steps(self) -> Bool {
  every number: RoomNumber {
    every step_number: StepNumber {
      if @rooms.row(number) is some(room) and step_number <= room.step_number {
        is_due = step_number == 0 or room.step_number - step_number < 1_000
        match @kept(number, step_number) {
          some(step) =>
            (is_due or step.colony() is not none) and (step.deed is :began) == (step_number == 0)
          none => not is_due
        }
      }
    }
  }
}

// Each lizard that has woken since floors had histories has its step, which names its room.
spec fn State.has_every_waking(self) -> Bool {
  every colony: RoomNumber {
    if @rooms.row(colony)?.origin is some(origin) and origin.step_number is some(step_number) {
      @kept(origin.parent, step_number) is some(step) and step.colony() == colony
    }
  }
}

// A step stays as it is until it's forgotten, and then its number isn't used again. One that woke a
// lizard is never forgotten.
spec fn keeps_the_past(before: State, after: State) -> Bool {
  every number: RoomNumber {
    every step_number: StepNumber {
      if before.rooms.row(number) is some(room) and step_number <= room.step_number {
        (was, now) = (before.kept(number, step_number), after.kept(number, step_number))
        now == was or (now is none and was is some(step) and step.colony() is none)
      }
    }
  }
}

// A floor either stays as it is or takes the next step, and a new one begins at step 0. A lizard's
// room names the step that its parent has just taken.
spec fn takes_one_step(before: State, after: State) -> Bool {
  every number: RoomNumber {
    if after.rooms.row(number) is some(room) {
      if before.rooms.row(number) is some(was) {
        room == was or room.step_number == was.step_number + 1
      } else {
        room.step_number == 0
          and if room.origin is some(origin) {
            after.rooms.row(origin.parent) is some(parent)
              and origin.step_number == parent.step_number
          }
      }
    }
  }
}
