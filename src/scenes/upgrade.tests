// Starts the real main on data that was saved before floors had histories.
import server/rules
import server/saved_state
import server/scenarios { power_loss, start }
import server/store
import ../main
import ../outlines
import ../reading { picture_in }
import ../sketch { after_pushes, pushes_to_lizard }
import ../state { RoomNumber }
import ../tile { Tile }
import ../variants
import ./client { ask, join }

with scenarios

// These are the types that were saved then.
data OldOrigin { parent: RoomNumber, outline: Text }
data OldRoom { tile: Tile, origin: OldOrigin? = none, is_resting: Bool = false }
type OldState { rooms: store.Table<RoomNumber, OldRoom> = store.Table() }

OldState is store.Tables

OldState is saved_state.Stored {
  fn rules(_before: OldState, _after: OldState, edit _tx: saved_state.Tx) {}
}

const old_database = saved_state.Database<OldState>.new()

// Room 1 is resting, and its lizard has paved room 4.
fn save_old_floors() {
  tile = after_pushes(:slide, pushes_to_lizard(:slide))
  origin = OldOrigin { parent: 1, outline: outlines.of(tile.squares) }
  with saved_state.Store = old_database.open_in("data", saved_state.Options {}) {
    old_database.change(rules.no_caller(), (state, _) => {
      state.rooms.put(1, OldRoom { tile, is_resting: true })
      state.rooms.put(2, OldRoom { tile: Tile(:half_turn) })
      state.rooms.put(3, OldRoom { tile: Tile(:quarter_turn) })
      state.rooms.put(4, OldRoom { tile: variants.of(tile, 1), origin })
    })
  }
}

fn either_build() -> u8 {
  if Env.get("BUILD") != "old" { return main.main() }
  save_old_floors() catch _ { return 1 }
  0
}

test "a floor from before histories begins at step 0, as it stood" {
  scenarios.run(
    either_build,
    autostart: false,
    settings: ["BUILD=old", "--listen", "127.0.0.1:8090"],
    () => {
      _ = scenarios.run_command("")
      start(["BUILD=new"])
      join("ann")
      floor = ask("ann", "look")
      expect floor.contains("This floor's lizard has left.")
      expect ask("ann", "history") == "Step 0: the floor's history begins.\n"
      expect ask("ann", "lizard 4") == "The lizard of room 4 woke before floors had histories.\n"
      _ = ask("ann", "push o11")

      power_loss()
      start(["BUILD=new"])
      join("bob")
      expect ask("bob", "show 0") == "Room 1 at step 0.\n{picture_in(floor)}"
      expect ask("bob", "restore 0") == "You restored step 0.\n{floor}"
    },
  )
}
