// The order in which players hear of steps.
import tasks
import server/scenarios { power_loss, set_disk_fault, start, write_bytes }
import ../reading { deeds_heard }
import ./client { deeds_listed, join, receive, send, with_players }

with scenarios

test "a player hears of an earlier push before the reply to their own" {
  with_players("ann bob", () => {
    _ = send("bob", "watch off")
    set_disk_fault(:slow(2s))
    _ = write_bytes("ann", "push q9\n", 100ms)
    expect send("bob", "push k9").starts_with("""
      * ann pushed out q9, and every copy gave up its k9.
      You pushed out k9, and every copy gave up its q9.
      """)
  })
}

test "a player who walks away hears the old room's news first, and sees the new floor once" {
  with_players("ann bob", () => {
    new_floor = send("bob", "go 2")
    _ = send("bob", "go 1")

    // Ann's push is saved while Bob's walk, his 101st command, waits for the pace to allow it.
    set_disk_fault(:slow(50ms))
    _ = write_bytes("ann", "push q9\n", 1ms)
    heard = send("bob", "{"say hi\n".repeat(100)}go 2")
    expect heard.replace("You say: hi\n", "") + receive("bob")
      == "* ann pushed out q9, and every copy gave up its k9.\n{new_floor}"
  })
}

// A full hall couldn't keep up with a picture for each player at each push.
test "pushes that are saved together are drawn together" {
  pushers = List.filled_by(6, i => "player{i}")
  with_players("watcher {pushers.join(" ")}", () => {
    set_disk_fault(:slow(2s))
    for i, player in pushers { _ = write_bytes(player, "push q{7 + i}\n", 100ms) }
    scenarios.wait(10s)
    heard = receive("watcher")
    expect heard.count("pushed out") == 6
    expect 1 <= heard.count("Room 1,") <= 2  // The first push has a save to itself.
  })
}

// Each of the first two halls has one toe, which the first push puts out and the second takes back.
table Hall | number: Int | toe: [Str; 2] {
  first    | 1           | ["q9", "k9"]
  second   | 2           | ["q8", "p11"]
}

// Reads all that a player was sent since they joined. It has to be a true story: each push and
// speech is from the room that they were last shown, and each push undoes the one before.
fn expect_true_story(player: Str, heard: Str) {
  var hall = Hall.first, last_push: Text? = none
  for line in heard.lines() {
    if Hall.all.first_where(it => line.starts_with("Room {it.number},")) is some(shown) {
      if shown != hall { last_push = none }
      hall = shown
    }

    if line.contains(" says: ") { expect line.ends_with(hall.name) }
    if line.cut_text(" pushed out ").1 is some(rest) {
      (square, _) = rest.cut(',')
      expect hall.toe.has(square) and last_push != square
      last_push = square
    }
  }

  // The story ends with the floor as it is.
  square = last_push else return
  expect send(player, "push {square}") == "Refused: {square} is part of the tile already.\n"
}

type PlayerNumber = Int where 0 <= it < 3
type Action = push_out | push_back | speak | walk(Hall)
type Move { player: PlayerNumber, action: Action, pause_ms: u8 }

test "whatever players do while pushes are being saved, each is told a true story" (
  moves: [Move; 20],
) {
  with_players("player0 player1 player2", () => {
    set_disk_fault(:slow(200ms))
    var halls = List.filled(3, Hall.first), heard = List.filled(3, Text(""))
    for Move { player, action, pause_ms } in moves {
      line: Text = match action {
        :push_out => "push {halls[player].toe[0]}"
        :push_back => "push {halls[player].toe[1]}"
        :speak => "say {halls[player].name}"
        :walk(hall) => "go {hall.number}"
      }

      if action is :walk(hall) { halls[player] = hall }
      reply = write_bytes("player{player}", "{line}\n", Duration.from_ms(1 + Int(pause_ms)))
      heard[player].add(reply.bytes().utf8_lossy())
    }

    scenarios.wait(10s)
    for player, so_far in heard {
      expect_true_story("player{player}", so_far + receive("player{player}"))
    }
  })
}

test "in whatever order pushes that arrive together are handled, each player is told a true story" {
  players = ["ann", "bob", "cy", "watcher"]
  with_players(players.join(" "), () => {
    heard = simulate(
      only: [],
      () => tasks.map_index(4, i => send(players[i], ["push q9", "push k9", "push q9", ""][i])),
    )
    for i, player in players { expect_true_story(player, heard[i] + receive(player)) }
  })
}

const rival_lines = [
  "push q9", "push k9", "push q7", "restore 0", "restore 1", "restore 2", "history", "mirror",
]

type Rival { player: PlayerNumber, line: u8, pause_ms: u8 }

test "whatever players do while steps are being saved, all hear them as the history lists them" (
  rivals: [Rival; 16],
) {
  with_players("player0 player1 player2", () => {
    set_disk_fault(:slow(200ms))
    var heard = List.filled(3, Text(""))
    for Rival { player, line, pause_ms } in rivals {
      typed = rival_lines[line % rival_lines.size]
      reply = write_bytes("player{player}", "{typed}\n", Duration.from_ms(1 + Int(pause_ms)))
      heard[player].add(reply.bytes().utf8_lossy())
    }

    scenarios.wait(10s)
    for player in 0..3 { heard[player].add(receive("player{player}")) }
    power_loss()
    start([])
    join("reader")
    listed = deeds_listed("reader")
    for player in 0..3 {
      news = heard[player].lines().filter(line => not line.starts_with("Step ")).join("\n")
      expect deeds_heard("player{player}", news) == listed
    }
  })
}
