// Lets a scene run the real main on a simulated network, disk and clock, and act as its players.
import server/scenarios { write_bytes }
import ../main
import ../reading { deed_in, listed_steps, picture_in }
import ../sketch { pushes_to_lizard }

pub fn with_server(scenario: fn()) {
  scenarios.run(main.main, settings: ["--listen", "127.0.0.1:8090"], scenario)
}

// Sends a line on the player's connection, which stays open, and returns what comes back.
pub fn send(player: Str, line: Str) -> Text {
  write_bytes(player, "{line}\n", 10s).bytes().utf8_lossy()
}

pub fn receive(player: Str) -> Text { write_bytes(player, "", 1s).bytes().utf8_lossy() }

// The reply alone, without any news from before it.
pub fn ask(player: Str, line: Str) -> Text {
  _ = receive(player)
  send(player, line)
}

pub fn join(player: Str) { expect send(player, player).contains("Room 1, Amber Gecko") }

// Starts with these players in room 1, and nothing left for them to read.
pub fn with_players(players: Str, scenario: fn()) {
  with_server(() => {
    for player in players.words() { join(player) }
    for player in players.words() { _ = receive(player) }
    scenario()
  })
}

// Kills the server and starts it again. The player comes back to room 1, and the others are gone.
pub fn kill_and_rejoin(player: Str) {
  scenarios.kill()
  scenarios.start([])
  scenarios.close(player)
  join(player)
}

// Leaves room 1 one push short of a lizard, and returns the command that would finish it.
pub fn nearly_form_lizard(player: Str) -> Text {
  (most, last) = pushes_to_lizard(:slide).cut_last(' ')
  for label in most.words() {
    expect send(player, "push {label}").contains("You pushed out")
  }

  "push {last else ""}"
}

// Makes each push, and returns the newest line of the floor's history.
pub fn push_each(player: Str, labels: Str) -> Text {
  for label in labels.words() {
    expect ask(player, "push {label}").starts_with("You pushed out {label}, ")
  }

  ask(player, "history").cut('\n').0
}

// The steps in the history of the player's room, as `deeds_heard` gives them. They have to fit on
// one page.
pub fn deeds_listed(player: Str) -> List<Text> {
  listing = ask(player, "history")
  deeds = listing.lines().filter_map(line => deed_in(try line.cut_text(": ").1)).reversed()
  expect listed_steps(listing) == List.filled_by(deeds.size + 1, back => deeds.size - back)
  expect ask(player, "show {deeds.size}").ends_with(picture_in(ask(player, "look")))
  deeds
}
