// Handles one connection: it reads each line, carries it out and sends the reply.
import net
import server/listener
import ./player { Player }
import ./protocol

pub const options: listener.Options = listener.Options {
  files_per_connection: 0,
  shutdown_timeout: 4s,
}

pub fn handle_connection(edit connection: listener.Connection) {
  var player = Player()
  loop {
    connection.mark_idle()  // A shutdown doesn't wait for a connection that is between requests.
    line = connection.read_line(protocol.max_line_size).utf8_lossy()
    if line.is_blank() { continue }
    command = protocol.parse(line) else {
      connection.send("I didn't follow that. Try: help\n")
      continue
    }

    connection.send("{player.run(command)}\n")
    if command is :quit { return }
  }
}

// The listener calls this whenever a connection ends, unless handle_connection returned normally.
pub fn send_goodbye(socket: net.Conn, reason: listener.EndReason) {
  match reason {
    :full => _ = Net.write(socket, "The halls are crowded. Come back later.\n")
    :draining => _ = Net.write(socket, "The halls are closing. Goodbye.\n")
    :too_long => _ = Net.write(socket, "That line is too long. Goodbye.\n")
    :idle => _ = Net.write(socket, "You took too long. Goodbye.\n")
    :stopped(_) | :closed | :aborted => {}
  }
}
