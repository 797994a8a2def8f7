import sim
import system { FakeDisk }
import tasks
import server/saved_state
import server/saved_state_disk
import server/store
import ./grid
import ./state { Room, Step }
import ./tile { Tile }

with Announcer = announcer.Line(),
  crowd.Present = crowd.new(),
  Fs, Disk, FileInfo, FileControl = FakeDisk.new()

test "a step that can't be read isn't taken for a forgotten one" {
  var opened = saved_state_disk.open_in(database, "data")
  with saved_state.Store = edit opened {
    database.change(rules.no_caller(), (state, _) => {
      state.pave_halls()
      for y in 1..3 { _ = state.push(3, "ann", grid.Square { x: 6, y }, 1) }
    })
  }

  opened.fail_reads("\u{3}")  // This byte is in the key of each of room 3's steps.
  with saved_state.Store = edit opened {
    // The listener contains each player's task in the same way.
    tasks.isolated(() => {
      var ann = Player.join("ann") else panic("the name is free")
      _ = ann.run(:go(3))
      expect ann.run(each(Command.show(1), Command.history(9)))
        == "That history couldn't be read. Try again later."
      expect ann.run(:restore(1))
        == "That restore couldn't be saved, so nothing changed. Try again later."
      expect database.state().room(3).step_number == 2

      // Other floors carry on.
      _ = ann.run(:go(2))
      expect ann.run(:push("q8")).starts_with("You pushed out q8")
    })
  }
}

// A panic stands in for a damaged step, which can't be made here.
test "a change that's stopped is reported as unsaved" {
  sim.allow_panics(2)
  with saved_state.Store = saved_state_disk.open_in(database, "data") {
    expect save(
      () => database.change(rules.no_caller(), (state, _) => state.room(9).step_number)
    ) fails Unsaved { had_no_effect: true }
  }
}

// The same tables without the rules, for data that the server would never have saved.
type LooseState {
  rooms: store.Table<RoomNumber, Room> = store.Table(),
  past_steps: store.Table<(RoomNumber, StepNumber), Step, store.OnDisk> = store.Table(),
}

LooseState is store.Tables

LooseState is saved_state.Stored {
  fn rules(_before: LooseState, _after: LooseState, edit _tx: saved_state.Tx) {}
}

const loose_database = saved_state.Database<LooseState>.new()

test "a step of another pattern isn't restored" {
  with saved_state.Store = saved_state_disk.open_in(loose_database, "data") {
    loose_database.change(rules.no_caller(), (state, _) => {
      state.rooms.put(1, Room { tile: Tile(:slide), step_number: 1, deed: :mirrored("ann") })
      state.past_steps.put((1, 0), Step { tile: Tile(:half_turn), is_resting: false, deed: :began })
    })
  }

  with saved_state.Store = saved_state_disk.open_in(database, "data") {
    var ann = Player.join("ann") else panic("the name is free")
    expect ann.run(:restore(0))
      == "That restore couldn't be saved, so nothing changed. Try again later."
    expect database.state().room(1).tile == Tile(:slide)
  }
}
