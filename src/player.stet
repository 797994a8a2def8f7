// Carries out one player's commands.
import error
import tasks
import server/marks
import server/rules
import server/store
import ./crowd { Announcement, Badge, News }
import ./directory
import ./history
import ./picture { Style }
import ./protocol { Command }
import ./state { database, MissingStep, RoomNumber, SameShape, State, StepNumber }
import ./tile { Refusal }
import ./announcer { Announcer }
import ./view
import ./wording

const entrance = 1

pub unique type Player {
  pub readonly badge: Badge,
  is_watching: Bool = true,
  style: Style = :plain,
}

// Returns none if the name is in use.
pub fn Player.join(name: Str) -> Player? { Player { badge: try crowd.join(name, entrance) } }

// What others have done since the last call. However many steps that was, the floor is drawn once.
pub fn Player.catch_up(self) -> Text {
  news = @take_news()
  if @badge.take_floor_change() and @is_watching { "{news}{@look()}\n" } else { news }
}

fn Player.take_news(self) -> Text {
  News { text, is_incomplete } = @badge.take_news()
  if is_incomplete { "{text}* You fell behind, and missed some news.\n" } else { text }
}

// Returns the reply, after the news of what happened first.
pub fn Player.run(edit self, command: Command) -> Text {
  news = @take_news()
  news + @carry_out(command)
}

fn Player.carry_out(edit self, command: Command) -> Text {
  here = @badge.room()
  match command {
    :look => @look()
    :push(label) => @push(label)
    :mirror => @mirror()
    :history(from) => read_history(state => history.list(state, here, from))
    :show(step) => read_history(state => history.show(state, here, step, @style))
    :restore(step) => @restore(step)
    :lizard(room) =>
      refuse_if_empty(room) else read_history(state => history.lizard(state, room, @style))
    :go(room) => @go(room)
    :rooms(from) => directory.list_rooms(database.state(), from)
    :families => directory.all_families(database.state(), here)
    :family(top, from) =>
      refuse_if_empty(top) else directory.family(database.state(), top, from, here)
    :who => directory.list_people(crowd.everyone())
    :say(words) => {
      @badge.tell_room("{@badge.name} says: {words}")
      "You say: {words}"
    }
    :watch(is_on) => {
      @is_watching = is_on
      "The floor {if is_on { "will" } else { "won't" }} be redrawn when others push."
    }
    :color(is_on) => {
      @style = if is_on { :color } else { :plain }
      @look()
    }
    :help => protocol.help
    :quit => "Goodbye."
  }
}

pub fn Player.look(self) -> Text {
  _ = @badge.take_floor_change()  // This picture shows it, so no other is needed.
  wording.room(database.state(), @badge.room(), @style)
}

fn refuse_if_empty(room: RoomNumber) -> Text? {
  if database.state().rooms.has(room) { none } else { "Room {room} is still empty. Try: rooms" }
}

fn read_history(reply: pure fn(State) -> Text allowing marks.Rows) -> Text {
  store.read_state(database.state(), state => reply(state)) catch e {
    Log.line("can't read a history: {e}")
    "That history couldn't be read. Try again later."
  }
}

fn Player.go(edit self, room: RoomNumber) -> Text {
  if refuse_if_empty(room) is some(refusal) { return refusal }
  @badge.walk_to(room)
  @look()
}

type ViewMoved {}

fn Player.push(self, label: Str) -> Text {
  tile = database.state().room(@badge.room()).tile
  square = view.find(tile.squares, label) else return wording.out_of_view
  seed = u64(Random.below(Int.max_value()))
  @take_step("push", (state, room) => {
    // A restore or a mirror may just have moved the tile any distance, and a refusal would draw all
    // that's between.
    if not view.around(state.room(room).tile.squares).has(square) { fail ViewMoved {} }
    wording.push_news(@badge.name, room, state.push(room, @badge.name, square, seed))
  }) catch e {
    match e {
      ViewMoved(_) => wording.out_of_view
      Refusal(refusal) => wording.refused(square, refusal, @style)
    }
  }
}

fn Player.restore(self, step: StepNumber) -> Text {
  @take_step("restore", (state, room) => {
    state.restore(room, @badge.name, step)
    wording.restore_news(@badge.name, step)
  }) catch e {
    match e {
      MissingStep(missing) => history.explain(missing)
      SameShape(_) => wording.same_shape
    }
  }
}

fn Player.mirror(self) -> Text {
  @take_step("mirror", (state, room) => {
    state.mirror(room, @badge.name)
    wording.mirror_news(@badge.name)
  }) catch SameShape(_) {
    wording.same_shape
  }
}

// Saves a step in this player's room, announces it and returns the reply. `make` changes the floor
// and says what to announce, or fails with a refusal, which is passed on.
//
// Every command that makes a step has to come through here. News stays in order only if the step
// takes its place before the save, and the reply is put together after the announcement.
fn Player.take_step<E: Copy + Owned>(
  self,
  command: Str,
  make: pure fn(edit State, RoomNumber) -> Announcement fails E allowing marks.Rows,
) -> Text {
  room = @badge.room()
  place = Announcer.join()
  (announcement, id) = save(
    () => database.change(rules.no_caller(), (state, tx) => (make(edit state, room), tx.new_id()))
  ) catch Unsaved(unsaved) {
    return wording.unsaved(command, unsaved.had_no_effect)
  }

  place.announce(id, announcement)

  // The news now tells of this step, in its place among the others.
  reply = @take_news() + @look()
  if announcement.to_everyone is some(line) { "{reply}\n{line}" } else { reply }
}

type Unsaved { had_no_effect: Bool }

// If a change reads a step that's damaged on the disk, the store stops the task that asked for it.
// This keeps that from being the player's own, so that they can be told.
fn save<T: Copy + Owned, E: Copy>(change: concurrent fn() -> T fails E | error.Error) -> T {
  (tasks.isolated(() => change()) catch error.Error(failure) {
    Log.line("can't save a step: {failure}")
    fail Unsaved { had_no_effect: failure.had_no_effect() }
  }) catch tasks.StopReport(report) {
    Log.line("can't save a step: {report}")
    fail Unsaved { had_no_effect: not report.had_side_effect }
  }
}
