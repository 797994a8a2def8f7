// Tries the built server over real sockets, with a full hall. Its path is in PROGRAM, and a free
// port is in PORT.
import exec
import net
import settings

const players = 1_000

fn start_server(port: net.Port) -> exec.Child {
  program = Env.get("PROGRAM") else panic("PROGRAM isn't set")
  command = exec.any_program(program, ["--listen", "127.0.0.1:{port}"])
  :started(server) = exec.start(command, exec.Start { output: :pipe, error: :inherit })
    else panic("the server didn't start")
  if Exec.stream(server, :output)?.next() is none { panic("the server didn't start") }
  server
}

// Sends some lines, and returns what arrives up to and including the expected words.
fn ask(client: net.Conn, lines: Str, expected: Str) -> Text {
  client.add("{lines}\n".bytes)
  var heard = List<u8>()
  while not heard.contains(expected) {
    heard.extend(client.next() else panic("the connection ended before the expected reply"))
  }

  heard.utf8_lossy()
}

// Everyone has the longest name, and hears the longest speech.
fn play_in_full_hall(port: net.Port) {
  var clients = List<net.Conn>()
  for number in 0..players {
    clients.push(net.connect("127.0.0.1", port))
    _ = ask(clients[number], number.zero_pad(20), "The tile is ##")
  }

  _ = ask(net.connect("127.0.0.1", port), "", "The halls are crowded")
  _ = ask(clients[0], "who", ", {(players - 1).zero_pad(20)}\n")

  speech = "s".repeat(1_020)
  _ = ask(clients[0], "say {speech}", "You say")
  for label in "q8 r8 s8 q10 r10 s10 p6 p5 o5".words() {
    _ = ask(clients[0], "push {label}", "You pushed out {label}")
  }

  for client in clients[1..] {
    if not ask(client, "", "Follow it: go 4").contains(speech) {
      panic("a player missed the speech")
    }
  }

  // They all browse at once.
  for client in clients { client.add("history\nlizard 4\n".bytes) }
  for client in clients {
    _ = ask(client, "", "was woken by {0.zero_pad(20)} in room 1, at step 9.")
  }
}

fn check_first_lizard(port: net.Port) {
  seen = ask(net.connect("127.0.0.1", port), "guide\ngo 4\ntree\nrooms\nquit", "Goodbye.\n")
  if not seen.contains("This floor's lizard has left") { panic("the pushes were lost") }
  if not seen.contains("`- 4, Russet Iguana") { panic("the lizard's room was lost") }
}

// Forty players push one toe out and in at once, so a watcher has to hear the two pushes alternate.
fn fight_over_toe(port: net.Port) {
  clients = List.filled_by(41, _ => net.connect("127.0.0.1", port))
  for number, client in clients { _ = ask(client, "p{number}\nwatch off\ngo 2", "Room 2") }
  for number, client in clients[1..] {
    moves = if number % 2 == 0 { "push q9\npush p10\n" } else { "push p10\npush q9\n" }
    client.add(moves.repeat(45).bytes)
  }

  for client in clients[1..] { _ = ask(client, "quit", "Goodbye.\n") }

  heard = ask(clients[0], "quit", "Goodbye.\n")
  pushes = heard.lines().filter(line => line.contains("pushed out"))
  if pushes.size < 40 { panic("the watcher missed pushes") }
  for index, line in pushes {
    if not line.contains(if index % 2 == 0 { "pushed out q9" } else { "pushed out p10" }) {
      panic("the watcher heard pushes out of order")
    }
  }
}

// Takes room 1 from step 9 to step 2,009. Each visit stays within the burst that a player is
// allowed.
fn make_long_history(port: net.Port) {
  for visit in 0..25 {
    restores = "restore 0\nrestore 9\n".repeat(40)
    _ = ask(net.connect("127.0.0.1", port), "r{visit}\n{restores}quit", "Goodbye.\n")
  }
}

// Room 1 keeps its newest 1,000 steps, which begin at 1,010, and step 9, which woke a lizard.
fn check_long_history(past: Str) {
  if not past.contains("Step 2009: r24 restored step 9.") { panic("a restore was lost") }
  if not past.contains("Step 1010: r12 restored step 0.\nStep 9: ") {
    panic("the wrong steps were kept")
  }
}

// Takes room 3, whose quarter turns each mirror reverses, to step 1,042.
fn mirror_often(port: net.Port) {
  _ = ask(net.connect("127.0.0.1", port), "m\ngo 3\npush q8\nmirror\nquit", "Goodbye.\n")
  for visit in 0..13 {
    mirrors = "mirror\n".repeat(80)
    _ = ask(net.connect("127.0.0.1", port), "m{visit}\ngo 3\n{mirrors}quit", "Goodbye.\n")
  }
}

// Room 3 keeps its newest 1,000 steps, which begin at 43, and step 0.
fn check_mirrors(past: Str) {
  if not past.contains("Step 43: m0 mirrored the tile.\nStep 0: ") {
    panic("the wrong mirrors were kept")
  }
}

// Looks at the oldest steps that rooms 1 and 3 keep, and at room 1's newest.
fn browse(port: net.Port) -> Text {
  lines = "guide\nhistory\nhistory 1011\nshow 1010\nlizard 4\ngo 3\nhistory 43\nshow 44\nquit"
  ask(net.connect("127.0.0.1", port), lines, "Goodbye.\n")
}

fn stop_cleanly(server: exec.Child) {
  if exec.stop(server, :term, 10s) is not :exited(0) { panic("the server didn't stop cleanly") }
}

fn shell(line: Str) {
  if exec.run(exec.any_program("sh", ["-c", line])).output_if_ok() is none {
    panic("a command failed")
  }
}

// Follows README.md's steps, and loses the history's files in between. The server has stopped, and
// `past` is what it last showed.
fn go_back_to_backup(port: net.Port, past: Str) {
  shell("cp -a data backup-1 && diff -r data backup-1")
  later = start_server(port)
  _ = ask(net.connect("127.0.0.1", port), "late\nrestore 0\nquit", "Goodbye.\n")
  if browse(port) == past { panic("nothing changed after the backup") }
  _ = exec.stop(later, :kill, 10s)
  shell("rm -r data/store")

  shell("mv data set-aside-1 && cp -a backup-1 data && diff -r backup-1 data")
  restored = start_server(port)
  if browse(port) != past { panic("the backup isn't as the floors were") }
  stop_cleanly(restored)
}

fn main() {
  port = settings.port("PORT") else panic("PORT isn't set")
  first = start_server(port)
  play_in_full_hall(port)
  _ = exec.stop(first, :kill, 10s)

  second = start_server(port)
  check_first_lizard(port)
  fight_over_toe(port)
  make_long_history(port)
  mirror_often(port)
  past = browse(port)
  check_long_history(past)
  check_mirrors(past)
  _ = exec.stop(second, :kill, 10s)

  third = start_server(port)
  if browse(port) != past { panic("the history changed in a crash") }
  stop_cleanly(third)
  go_back_to_backup(port, past)
}
