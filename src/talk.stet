// Handles one connection: it asks for a name, and then answers commands and passes on news.
import net
import rate_limit { Bucket, BucketLimit }
import tasks
import server/listener
import ./player { Player }
import ./protocol { max_line_size }

const patience = 2m  // for giving a name, and for finishing a line

pub const options: listener.Options = listener.Options {
  max_connections: 1_000,
  files_per_connection: 0,
  memory_per_connection: 128 << 10,
  idle_timeout: patience,
  request_read_timeout: patience,
  shutdown_timeout: 4s,
}

// Faster than anyone types, and enough to paste a whole lizard. Beyond it, commands wait.
const pace: BucketLimit = BucketLimit { n: 10, per: 1s, burst: 100 }

pub fn handle_connection(edit connection: listener.Connection) {
  // The listener's own timeouts start again after each name that's refused.
  var player = tasks.limit_waits(patience, () => admit(edit connection))
  connection.send("{player.look()}\nThe tile is ##. Try: push q8, color on, help\n")
  connection.idle_timeout = forever  // A player may only watch. TCP keepalive drops a dead one.
  var allowance = Bucket.full(pace, Clock.monotonic())
  loop {
    connection.send(player.catch_up())
    connection.mark_idle()  // A shutdown doesn't wait for a connection that is between requests.
    bytes = connection.read_line_or(
      max_line_size,
      player.badge.news_signal(),
      () => player.badge.has_news(),
    ) else continue
    line = bytes.utf8_lossy()
    if line.is_blank() { continue }
    command = protocol.parse(line) else {
      connection.send("I didn't follow that. Try: help\n")
      continue
    }

    keep_pace(edit connection, edit allowance)
    connection.send("{player.run(command)}\n")
    if command is :quit { return }
  }
}

fn keep_pace(edit connection: listener.Connection, edit allowance: Bucket) {
  while allowance.try_take(pace, Clock.monotonic()) is :wait(delay) {
    connection.flush()
    if tasks.sleep(delay) is not :woke { fail listener.EndReason.draining }
  }
}

fn admit(edit connection: listener.Connection) -> Player {
  connection.send("Welcome to the Lizard Floor. What's your name?\n")
  loop {
    connection.mark_idle()
    name = protocol.parse_name(connection.read_line(max_line_size).utf8_lossy()) else {
      connection.send("A name is 1 to {protocol.max_name_size} letters or digits. What's yours?\n")
      continue
    }

    if Player.join(name) is some(player) { return player }
    connection.send("Somebody here has that name. Choose another.\n")
  }
}

// The listener calls this whenever a connection ends, unless handle_connection returned normally.
pub fn send_goodbye(socket: net.Conn, reason: listener.EndReason) {
  match reason {
    :full => _ = Net.write(socket, "The halls are crowded. Come back later.\n")
    :draining => _ = Net.write(socket, "The halls are closing. Goodbye.\n")
    :too_long => _ = Net.write(socket, "That line is too long. Goodbye.\n")
    :idle => _ = Net.write(socket, "You took too long. Goodbye.\n")
    :stopped(_) | :closed | :aborted => {}
  }
}
