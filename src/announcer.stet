// Announces steps in the order that they were saved.
//
// The store chooses that order, and when it saves several changes together, their tasks resume in
// any other. A lock would settle it, but then each step would need a save and a redraw of its own,
// which a full hall can't keep up with.
import tasks
import ./crowd { Announcement }

const announced = tasks.Notify.new()

pub shared port Announcer = Line { join, mark_saved, take_next, has, leave }

// `id` is from `Tx.new_id`, so later saves have larger ones. The places from `first_later` on were
// taken after this save, but any before that may turn out to have come first.
data Saved { number: Int, id: Text, first_later: Int, announcement: Announcement }

// The steps that have yet to be announced. `saving` has the numbers of their places.
pub type Line { saving: List<Int> = [], saved: List<Saved> = [], next_number: Int = 0 }

pub fn Line.new() -> Line { Line {} }

// A step takes a place in the line before it's saved. If it fails, dropping this lets the others go
// ahead.
pub unique type Place { number: Int } cleanup end(number)

// Returns once the step has been announced, or at a shutdown.
pub fn Place.announce(self, id: Str, announcement: Announcement) {
  Announcer.mark_saved(@number, id, announcement)
  announce_due()
  _ = announced.derive(@number).wait_until(forever, () => not Announcer.has(@number))
}

fn end(number: Int) {
  Announcer.leave(number)
  announce_due()
}

// This never waits, so a watcher hears all of these steps before the floor is redrawn.
fn announce_due() {
  while Announcer.take_next() is some(announcement) { crowd.announce(announcement) }
}

fn Line.join(edit self) -> Place {
  number = @next_number
  @next_number += 1
  @saving.push(number)
  Place { number }
}

fn Line.mark_saved(edit self, number: Int, id: Str, announcement: Announcement) {
  @leave(number)
  @saved.push(Saved { number, id, first_later: @next_number, announcement })
}

// Removes the earliest saved step, unless one that's still being saved may have come before it.
fn Line.take_next(edit self) -> Announcement? {
  earliest = try @saved.find_min_by(step => step.id[..])
  if @saving.any(number => number < @saved[earliest].first_later) { return none }
  Saved { number, announcement, .. } = @saved.swap_remove(earliest)
  announced.derive(number).wake_all()
  announcement
}

fn Line.has(self, number: Int) -> Bool { @saved.any(step => step.number == number) }

fn Line.leave(edit self, number: Int) {
  @saving.retain(other => other != number)
  @saved.retain(step => step.number != number)
}
