// Giving a name, and the limits on a connection.
import tasks
import server/scenarios { checkpoint, write_bytes }
import ./client { join, receive, send, with_players, with_server }

with scenarios

test "a name is held by one player, until their connection ends" {
  with_players("ann cy", () => {
    expect receive("new") == "Welcome to the Lizard Floor. What's your name?\n"
    expect send("new", "push q9") == "A name is 1 to 20 letters or digits. What's yours?\n"
    expect send("new", "ANN") == "Somebody here has that name. Choose another.\n"
    scenarios.close("ann")
    expect receive("cy") == "* ann leaves.\n"
    expect send("new", "ann").starts_with("Room 1")
    expect receive("cy") == "* ann comes in.\n"
  })
}

test "when several ask for the same name at once, one gets it" {
  with_server(() => {
    replies = simulate(only: [], () => tasks.map_index(3, i => send("client{i}", "ann")))
    expect replies.count(reply => reply.contains("Room 1")) == 1
  })
}

test "a typo keeps the connection open, and quit closes it" {
  with_players("ann", () => {
    expect send("ann", "roms") == "I didn't follow that. Try: help\n"
    reply = write_bytes("ann", "quit\r\nrooms\r\n", 1s)
    expect reply.bytes() == "Goodbye.\n"
    expect reply.is_closed()
  })
}

test "a line that's too long ends the connection" {
  with_players("ann bob", () => {
    expect send("ann", "s".repeat(1_025)) == "That line is too long. Goodbye.\n"
    expect receive("bob") == "* ann leaves.\n"
  })
}

test "a flood of commands is slowed to ten a second, and none is dropped" {
  with_players("ann", () => {
    since = checkpoint()
    expected = "You say: hi\n".repeat(150)
    reply = scenarios.write_bytes_until(
      "ann",
      "say hi\n".repeat(150),
      10s,
      so_far => so_far.bytes().size >= expected.size,
    )
    expect reply.bytes() == expected
    expect 5_000 <= checkpoint().at - since.at < 5_500
  })
}

test "a player who stops reading holds nobody up, and is told that they missed news" {
  with_players("ann bob", () => {
    speech = "s".repeat(1_000)
    for _ in 0..200 { expect send("ann", "say {speech}") == "You say: {speech}\n" }
    expect receive("bob").ends_with("\n* You fell behind, and missed some news.\n")
    expect send("bob", "look").starts_with("Room 1")
  })
}

test "a player whose client accepts nothing for a minute is dropped" {
  with_players("ann bob", () => {
    speech = "s".repeat(1_000)
    for _ in 0..80 { _ = send("ann", "say {speech}") }
    scenarios.wait(45s)
    expect receive("ann") == ""
    scenarios.wait(15s)
    expect receive("ann") == "* bob leaves.\n"
  })
}

// ## Time limits

const too_slow = "You took too long. Goodbye.\n"

// Expects the connection to end in two minutes, in spite of what happens every 23 seconds.
fn expect_two_minutes(player: Str, meanwhile: fn()) {
  for _ in 0..5 {
    scenarios.wait(23s)
    meanwhile()
  }

  expect not write_bytes(player, "", 1s).is_closed()
  scenarios.wait(5s)
  reply = write_bytes(player, "", 100ms)
  expect reply.bytes().utf8_lossy() == too_slow
  expect reply.is_closed()
}

test "a visitor has two minutes to give a name, however it trickles in" {
  with_server(() => {
    more = each("", "a")
    _ = receive("new")
    expect_two_minutes("new", () => { _ = write_bytes("new", more, 100ms) })
  })
}

test "a name that's refused earns no more time" {
  with_players("ann", () => {
    name = each("", "ann")
    _ = receive("new")
    expect_two_minutes("new", () => { expect send("new", name).contains("name") })
  })
}

test "a player has two minutes to finish a line, however it trickles in" {
  with_players("ann", () => {
    more = each("", "s")
    _ = write_bytes("ann", "say ", 100ms)
    expect_two_minutes("ann", () => { _ = write_bytes("ann", more, 100ms) })
  })
}

test "hearing news earns no more time to finish a line" {
  with_players("ann bob", () => {
    _ = write_bytes("ann", "say ", 100ms)
    expect_two_minutes("ann", () => {
      _ = send("bob", "say hi")
      expect receive("ann") == "bob says: hi\n"
    })

    expect receive("bob") == "* ann leaves.\n"
  })
}

test "a player who is named just in time may then stay silent, and take their time over each line" {
  with_server(() => {
    _ = receive("ann")
    scenarios.wait(118s)
    join("ann")
    scenarios.wait(24h)
    for _ in 0..2 {
      expect write_bytes("ann", "say ", 100ms).bytes() == ""
      scenarios.wait(118s)
      expect send("ann", "hi") == "You say: hi\n"
    }
  })
}
