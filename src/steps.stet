// Each floor's history.
//
// A room's own row is its newest step, so the two can't disagree, and a floor that was saved before
// there were histories reads as step 0. When a floor moves on, that step goes to `past_steps`.
part of state

pub type StepNumber = Int where 0 <= it

// What was done to make a step.
pub type Deed = began | pushed(player: Text, push: Push)

// A floor as it was just after a deed.
pub data Step { tile: Tile, is_resting: Bool, deed: Deed }

pub fn Room.newest_step(self) -> Step { Step { tile: @tile, is_resting: @is_resting, deed: @deed } }

fn State.add_step(edit self, number: RoomNumber, step: Step) {
  was = @room(number)
  @past_steps.put((number, was.step_number), was.newest_step())
  Step { tile, is_resting, deed } = step
  @rooms.put(number, Room { ..was, tile, is_resting, deed, step_number: was.step_number + 1 })
}

// A floor's newest kept steps that are numbered `from` or lower, newest first.
pub fn State.steps(
  self,
  number: RoomNumber,
  from: StepNumber,
  count: Size,
) -> List<(StepNumber, Deed)> {
  room = @room(number)
  var found = @past_steps.all()
    .under(number)
    .through((number, from))
    .reversed()
    .limit(count)
    .map(row => (row.key().1, row.value().deed))
  if room.step_number <= from { found.insert(0, (room.step_number, room.deed)) }
  found.truncate(count)
  found
}
