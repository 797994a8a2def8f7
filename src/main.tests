// These tests run the real main on a simulated network, disk and clock.
import server/scenarios { checkpoint, send_sigterm, start, write_bytes }

with scenarios

fn with_server(scenario: fn()) {
  scenarios.run(main, settings: ["--listen", "127.0.0.1:8090"], scenario)
}

// Sends a line on the player's connection, which stays open, and returns what comes back.
fn send(player: Str, line: Str) -> Text {
  write_bytes(player, "{line}\n", 10s).bytes().utf8_lossy()
}

fn receive(player: Str) -> Text { write_bytes(player, "", 1s).bytes().utf8_lossy() }

test "the three halls are paved once, however often the server starts" {
  with_server(() => {
    listing = send("ann", "rooms")
    expect listing.ends_with("\n3 rooms are paved.\n")
    send_sigterm()
    start([])
    expect send("bob", "rooms") == listing
  })
}

test "a player walks to a paved room, but not to an empty one" {
  with_server(() => {
    expect send("ann", "look").starts_with("Room 1, repeated by sliding.")
    expect send("ann", "go 3").starts_with("Room 3, repeated by quarter turns.")
    expect send("ann", "go 4") == "Room 4 is still empty. Try: rooms\n"
    expect send("ann", "look").starts_with("Room 3")
  })
}

test "a typo keeps the connection open, and quit closes it" {
  with_server(() => {
    expect send("ann", "roms") == "I didn't follow that. Try: help\n"
    reply = write_bytes("ann", "quit\r\nrooms\r\n", 1s)
    expect reply.bytes() == "Goodbye.\n"
    expect reply.is_closed()
  })
}

test "a shutdown doesn't wait for an idle player" {
  with_server(() => {
    _ = send("ann", "rooms")
    since = checkpoint()
    send_sigterm()
    expect since.exit_codes() == [0]
    expect checkpoint().at - since.at < 1000
    expect receive("ann") == "The halls are closing. Goodbye.\n"
  })
}
