// Each floor's history.
//
// A room's own row is its newest step, so the two can't disagree, and a floor that was saved before
// there were histories reads as step 0. When a floor moves on, that step goes to `past_steps`.
part of state

const recent_steps = 1_000  // A floor keeps this many of its newest steps, whatever they did.

pub type StepNumber = Int where 0 <= it

// What a push did. If it woke a lizard, `colony` is the room that the lizard walked to.
pub data Push { added: Square, taken: Square, colony: RoomNumber? }

// What was done to make a step.
pub type Deed =
  | began
  | pushed(player: Text, push: Push)
  | restored(player: Text, step_number: StepNumber)
  | mirrored(player: Text)

fn Deed.is_kept_for_good(self) -> Bool {
  match self {
    :began => true
    :pushed(_, push) => push.colony is not none
    :restored(_, _) | :mirrored(_) => false
  }
}

// A floor as it was just after a deed.
pub data Step { tile: Tile, is_resting: Bool, deed: Deed }

// A Room has a Step's three fields, and not a Step, because rooms were saved before there were
// steps. Nesting them would change every saved room, so only these two convert between them.
pub fn Room.newest_step(self) -> Step { Step { tile: @tile, is_resting: @is_resting, deed: @deed } }

fn Room.after(self, step: Step) -> Room {
  Step { tile, is_resting, deed } = step
  Room { ..self, tile, is_resting, deed, step_number: @step_number + 1 }
}

fn State.add_step(edit self, number: RoomNumber, step: Step) {
  was = @room(number)
  @rooms.put(number, was.after(step))
  @past_steps.put((number, was.step_number), was.newest_step())

  expired = StepNumber.of(was.step_number + 1 - recent_steps) else return
  if @past_steps.get((number, expired)) is some(past) and not past.deed.is_kept_for_good() {
    @past_steps.remove((number, expired))
  }
}

// Why a floor has no step with this number.
pub type MissingStep = yet_to_come(StepNumber) | forgotten(StepNumber)

pub fn State.step(self, number: RoomNumber, step_number: StepNumber) -> Step {
  claim if succeeds { @kept(number, step_number) == result }
  claim fails == (@kept(number, step_number) is none)
  claim (fails MissingStep.yet_to_come(_)) == (step_number > @room(number).step_number)

  room = @room(number)
  if step_number > room.step_number { fail MissingStep.yet_to_come(step_number) }
  if step_number == room.step_number { return room.newest_step() }
  @past_steps.get((number, step_number)) else fail MissingStep.forgotten(step_number)
}

// A floor's newest kept steps that are numbered `from` or lower, newest first.
pub fn State.steps(
  self,
  number: RoomNumber,
  from: StepNumber,
  count: Size,
) -> List<(StepNumber, Deed)> {
  room = @room(number)
  var found = @past_steps.all()
    .under(number)
    .through((number, from))
    .reversed()
    .limit(count)
    .map(row => (row.key().1, row.value().deed))
  if room.step_number <= from { found.insert(0, (room.step_number, room.deed)) }
  found.truncate(count)
  found
}
