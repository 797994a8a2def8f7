// These tests start and stop the real main. Those in scenes/ play on it, in a file for each topic.
import server/scenarios { checkpoint, send_sigterm, start }
import ./scenes/client { join, receive, send, with_players }

with scenarios

test "the three halls are paved once, however often the server starts" {
  with_players("ann", () => {
    listing = send("ann", "rooms")
    expect listing.ends_with("\n3 rooms are paved.\n")
    send_sigterm()
    start([])
    join("bob")
    expect send("bob", "rooms") == listing
  })
}

test "a shutdown doesn't wait for an idle player" {
  with_players("ann", () => {
    _ = send("ann", "rooms")
    since = checkpoint()
    send_sigterm()
    expect since.exit_codes() == [0]
    expect checkpoint().at - since.at < 1000
    expect receive("ann") == "The halls are closing. Goodbye.\n"
  })
}
