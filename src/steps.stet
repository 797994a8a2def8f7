// Each floor's history.
//
// A room's own row is its newest step, so the two can't disagree, and a floor that was saved before
// there were histories reads as step 0. When a floor moves on, that step goes to `past_steps`.
part of state

const recent_steps = 1_000  // A floor keeps this many of its newest steps, whatever they did.

pub type StepNumber = Int where 0 <= it

// What a push did. If it woke a lizard, `colony` is the room that the lizard walked to.
pub data Push { added: Square, taken: Square, colony: RoomNumber? }

// What was done to make a step.
pub type Deed =
  | began
  | pushed(player: Text, push: Push)
  | restored(player: Text, step_number: StepNumber)
  | mirrored(player: Text)

fn Deed.is_kept_for_good(self) -> Bool {
  match self {
    :began => true
    :pushed(_, push) => push.colony is not none
    :restored(_, _) | :mirrored(_) => false
  }
}

// A floor as it was just after a deed.
pub data Step { tile: Tile, is_resting: Bool, deed: Deed }

// A Room has a Step's three fields, and not a Step, because rooms were saved before there were
// steps. Nesting them would change every saved room, so only these two convert between them.
pub fn Room.newest_step(self) -> Step { Step { tile: @tile, is_resting: @is_resting, deed: @deed } }

fn Room.after(self, step: Step) -> Room {
  Step { tile, is_resting, deed } = step
  Room { ..self, tile, is_resting, deed, step_number: @step_number + 1 }
}

// ## The rules
// These repeat the number in NOTES.md, so that a slip in the constant can't change them too.

// The step that a floor keeps under this number, if any.
spec fn State.kept(self, number: RoomNumber, step_number: StepNumber) -> Step? {
  room = try @rooms.row(number)
  if step_number < room.step_number { return @past_steps.row((number, step_number)) }
  if step_number > room.step_number { return none }
  Step { tile: room.tile, is_resting: room.is_resting, deed: room.deed }
}

spec fn Step.colony(self) -> RoomNumber? {
  if @deed is :pushed(_, push) { push.colony } else { none }
}

// Each floor has step 0 and its newest 1,000, and any older one that it has woke a lizard.
spec fn State.keeps_right_steps(self) -> Bool {
  every number: RoomNumber {
    every step_number: StepNumber {
      if @rooms.row(number) is some(room) and step_number <= room.step_number {
        is_due = step_number == 0 or room.step_number - step_number < 1_000
        match @kept(number, step_number) {
          some(step) =>
            (is_due or step.colony() is not none) and (step.deed is :began) == (step_number == 0)
          none => not is_due
        }
      }
    }
  }
}

// Each lizard that has woken since floors had histories has its step, which names its room.
spec fn State.has_every_waking(self) -> Bool {
  every colony: RoomNumber {
    if @rooms.row(colony)?.origin is some(origin) and origin.step_number is some(step_number) {
      @kept(origin.parent, step_number) is some(step) and step.colony() == colony
    }
  }
}

// A step stays as it is until it's forgotten, and then its number isn't used again. One that woke a
// lizard is never forgotten.
spec fn keeps_the_past(before: State, after: State) -> Bool {
  every number: RoomNumber {
    every step_number: StepNumber {
      if before.rooms.row(number) is some(room) and step_number <= room.step_number {
        (was, now) = (before.kept(number, step_number), after.kept(number, step_number))
        now == was or (now is none and was is some(step) and step.colony() is none)
      }
    }
  }
}

// A floor either stays as it is or takes the next step, and a new one begins at step 0. A lizard's
// room names the step that its parent has just taken.
spec fn takes_one_step(before: State, after: State) -> Bool {
  every number: RoomNumber {
    if after.rooms.row(number) is some(room) {
      if before.rooms.row(number) is some(was) {
        room == was or room.step_number == was.step_number + 1
      } else {
        room.step_number == 0
          and if room.origin is some(origin) {
            after.rooms.row(origin.parent) is some(parent)
              and origin.step_number == parent.step_number
          }
      }
    }
  }
}

// Whether a floor's next step is a mirror or a restore, and has just the tile that its deed gives.
fn State.is_mirror_or_restore(self, number: RoomNumber, was: Room, room: Room) -> Bool {
  room.step_number == was.step_number + 1 and match room.deed {
    :mirrored(_) => room.tile == was.tile.mirrored()
    :restored(_, step_number) => @past_steps.get((number, step_number))?.tile == room.tile
    :began | :pushed(_, _) => false
  }
}

// ## Making and reading steps

fn State.add_step(edit self, number: RoomNumber, step: Step) {
  was = @room(number)
  @rooms.put(number, was.after(step))
  @past_steps.put((number, was.step_number), was.newest_step())

  expired = StepNumber.of(was.step_number + 1 - recent_steps) else return
  if @past_steps.get((number, expired)) is some(past) and not past.deed.is_kept_for_good() {
    @past_steps.remove((number, expired))
  }
}

// Why a floor has no step with this number.
pub type MissingStep = yet_to_come(StepNumber) | forgotten(StepNumber)

pub fn State.step(self, number: RoomNumber, step_number: StepNumber) -> Step {
  claim if succeeds { @kept(number, step_number) == result }
  claim fails == (@kept(number, step_number) is none)
  claim (fails MissingStep.yet_to_come(_)) == (step_number > @room(number).step_number)

  room = @room(number)
  if step_number > room.step_number { fail MissingStep.yet_to_come(step_number) }
  if step_number == room.step_number { return room.newest_step() }
  @past_steps.get((number, step_number)) else fail MissingStep.forgotten(step_number)
}

// A floor's newest kept steps that are numbered `from` or lower, newest first.
pub fn State.steps(
  self,
  number: RoomNumber,
  from: StepNumber,
  count: Size,
) -> List<(StepNumber, Deed)> {
  room = @room(number)
  var found = @past_steps.all()
    .under(number)
    .through((number, from))
    .reversed()
    .limit(count)
    .map(row => (row.key().1, row.value().deed))
  if room.step_number <= from { found.insert(0, (room.step_number, room.deed)) }
  found.truncate(count)
  found
}
