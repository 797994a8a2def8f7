// What players are told about a room, and about a push.
import ./anatomy
import ./directory
import ./grid { Square }
import ./picture { Style }
import ./state { Push, Room, RoomNumber, State }
import ./tile { Refusal }
import ./view { label }

pub fn room(state: State, number: RoomNumber, style: Style) -> Text {
  shown = state.room(number)
  heading = directory.describe(state, number)
  "{heading}\n{picture.floor(shown.tile, style)}\n{progress(state, shown)}"
}

fn progress(state: State, shown: Room) -> Text {
  match state.readiness(shown) {
    :unformed => {
      found = anatomy.of(shown.tile.squares)
      body = "Body: {found.body.size} squares (needs {anatomy.min_body_size})."
      "{body} Limbs @@: {found.limbs.size} (needs {anatomy.min_limbs})."
    }
    :resting => "This floor's lizard has left. To wake another, unmake it and form a new one."
    :twin_of(twin) => "This very lizard woke once before, and went to room {twin}. Vary it."
    :no_empty_room => "This lizard sleeps on, because there's no empty room left."
    :ready => "This lizard is stirring. A push that keeps it well-formed may wake it."
  }
}

pub fn woke(parent: RoomNumber, colony: RoomNumber) -> Text {
  "A lizard peels itself off floor {parent} and crawls to an empty room! Follow it: go {colony}"
}

pub fn pushed(who: Str, push: Push) -> Text {
  "{who} pushed out {label(push.added)}, and every copy gave up its {label(push.taken)}."
}

pub fn refused(square: Square, refusal: Refusal, style: Style) -> Text {
  match refusal {
    :already_in_tile => "Refused: {label(square)} is part of the tile already."
    :would_break(damage) => {
      var faults = List<Text>()
      if not damage.enclosed.is_empty() {
        faults.push("enclose a hole () at {labels(damage.enclosed)}")
      }

      if not damage.cut_off.is_empty() { faults.push("split off !! {labels(damage.cut_off)}") }
      trade = "trading {label(damage.taken)} for {label(square)}"
      "Refused: {trade} would {faults.join(", and ")}.\n{picture.damaged(damage, style)}"
    }
  }
}

fn labels(squares: [Square]) -> Text { squares.sorted_by(at => (at.y, at.x)).map(label).join(" ") }
