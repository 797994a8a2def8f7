// What players are told about a room, and about a push, a restore or a mirror.
import ./anatomy
import ./crowd { Announcement }
import ./directory
import ./grid { Square }
import ./picture { Style }
import ./state { Push, Room, RoomNumber, State, StepNumber }
import ./tile { Refusal }
import ./view { label }

pub fn room(state: State, number: RoomNumber, style: Style) -> Text {
  shown = state.room(number)
  heading = directory.describe(state, number)
  "{heading}\n{picture.floor(shown.tile, style)}\n{progress(state, shown)}"
}

fn progress(state: State, shown: Room) -> Text {
  match state.readiness(shown) {
    :unformed => {
      found = anatomy.of(shown.tile.squares)
      body = "Body: {found.body.size} squares (needs {anatomy.min_body_size})."
      "{body} Limbs @@: {found.limbs.size} (needs {anatomy.min_limbs})."
    }
    :resting => "This floor's lizard has left. To wake another, unmake it and form a new one."
    :twin_of(twin) => "This very lizard woke once before, and went to room {twin}. Vary it."
    :no_empty_room => "This lizard sleeps on, because there's no empty room left."
    :ready => "This lizard is stirring. A push that keeps it well-formed may wake it."
  }
}

// ## Steps that were made

pub fn push_news(player: Str, number: RoomNumber, push: Push) -> Announcement {
  deed = "pushed out {label(push.added)}, and every copy gave up its {label(push.taken)}"
  Announcement {
    ..news(player, deed),
    to_everyone: push.colony.map(colony => woke(number, colony)),
  }
}

pub fn restore_news(player: Str, step: StepNumber) -> Announcement {
  news(player, "restored step {step}")
}

pub fn mirror_news(player: Str) -> Announcement { news(player, "mirrored the tile") }

fn news(player: Str, deed: Str) -> Announcement {
  Announcement { maker: player, to_maker: "You {deed}.", to_room: "* {player} {deed}." }
}

fn woke(parent: RoomNumber, colony: RoomNumber) -> Text {
  "* A lizard peels itself off floor {parent} and crawls to an empty room! Follow it: go {colony}"
}

// ## Steps that weren't

pub const out_of_view =
  "No square in view has that label. Give a letter and a number, as in: push q9"

pub const same_shape = "Refused: the floor has that shape already."

pub fn refused(square: Square, refusal: Refusal, style: Style) -> Text {
  match refusal {
    :already_in_tile => "Refused: {label(square)} is part of the tile already."
    :would_break(damage) => {
      var faults = List<Text>()
      if not damage.enclosed.is_empty() {
        faults.push("enclose a hole () at {labels(damage.enclosed)}")
      }

      if not damage.cut_off.is_empty() { faults.push("split off !! {labels(damage.cut_off)}") }
      trade = "trading {label(damage.taken)} for {label(square)}"
      "Refused: {trade} would {faults.join(", and ")}.\n{picture.damaged(damage, style)}"
    }
  }
}

fn labels(squares: [Square]) -> Text { squares.sorted_by(at => (at.y, at.x)).map(label).join(" ") }

pub fn unsaved(command: Str, had_no_effect: Bool) -> Text {
  if had_no_effect {
    "That {command} couldn't be saved, so nothing changed. Try again later."
  } else {
    "That {command} may or may not have been saved. Look before you try again."
  }
}
