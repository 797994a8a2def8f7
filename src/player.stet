// Carries out one player's commands.
import error
import server/rules
import ./directory
import ./protocol { Command }
import ./state { database, RoomNumber }
import ./tile { Refusal }
import ./view
import ./wording

pub type Player { room: RoomNumber = 1 }

pub fn Player.new() -> Player { Player {} }

// Returns the reply.
pub fn Player.run(edit self, command: Command) -> Text {
  match command {
    :look => @look()
    :push(label) => @push(label)
    :go(room) => @go(room)
    :rooms(from) => directory.list_rooms(database.state(), from)
    :families => directory.all_families(database.state(), @room)
    :family(top, from) =>
      refuse_if_empty(top) else directory.family(database.state(), top, from, @room)
    :help => protocol.help
    :quit => "Goodbye."
  }
}

pub fn Player.look(self) -> Text { wording.room(database.state(), @room) }

fn refuse_if_empty(room: RoomNumber) -> Text? {
  if database.state().rooms.has(room) { none } else { "Room {room} is still empty. Try: rooms" }
}

fn Player.go(edit self, room: RoomNumber) -> Text {
  if refuse_if_empty(room) is some(refusal) { return refusal }
  @room = room
  @look()
}

fn Player.push(self, label: Str) -> Text {
  square = view.find(database.state().room(@room).tile.squares, label)
    else return "No square in view has that label. Give its letter and then its number, as in: push q9"

  seed = u64(Random.below(Int.max_value()))
  push = database.change(rules.no_caller(), (state, _) => state.push(@room, square, seed)) catch e {
    return match e {
      Refusal(refusal) => wording.refused(square, refusal)
      error.Error(failure) => report_unsaved(failure)
    }
  }

  reply = "{wording.pushed("You", push)}\n{@look()}"
  colony = push.colony else return reply
  "{reply}\n{wording.woke(@room, colony)}"
}

fn report_unsaved(failure: error.Error) -> Text {
  Log.line("can't save a push: {failure}")
  if failure.had_no_effect() {
    "That push couldn't be saved, so nothing changed. Try again later."
  } else {
    "That push may or may not have been saved. Look before you try again."
  }
}
