// Restores and mirrors, which both replace the whole tile.
import tasks
import server/scenarios { power_loss, set_disk_fault, start, write_bytes }
import ../reading { deeds_heard, first_step, picture_in, square_with, tile_in }
import ./client { ask, deeds_listed, join, receive, send, with_players }

with scenarios

test "a restore is heard in its room, redrawn for watchers, and can be undone" {
  with_players("ann bob cy dee", () => {
    square = send("ann", "look")
    _ = send("cy", "watch off")
    _ = send("dee", "go 2")
    _ = send("ann", "push q9")
    toe = send("ann", "look")
    for player in ["bob", "cy"] { _ = receive(player) }

    expect send("bob", "restore 0") == "You restored step 0.\n{square}"
    expect receive("ann") == "* bob restored step 0.\n{square}"
    expect receive("cy") == "* bob restored step 0.\n"
    expect receive("dee") == ""
    expect send("ann", "restore 1") == "You restored step 1.\n{toe}"
    expect send("ann", "history")
      .starts_with("Step 3: ann restored step 1.\nStep 2: bob restored step 0.\n")
  })
}

test "a mirror is heard in its room, redrawn for watchers, and undone by another" {
  with_players("ann bob cy dee", () => {
    _ = send("cy", "watch off")
    elsewhere = send("dee", "go 2")
    _ = ask("ann", "push j8")
    left_toe = ask("ann", "look")
    for label in ["p8", "q8"] { _ = ask("ann", "push {label}") }
    right_toe = ask("ann", "look")
    for player in ["bob", "cy"] { _ = receive(player) }

    expect send("bob", "mirror") == "You mirrored the tile.\n{left_toe}"
    expect receive("ann") == "* bob mirrored the tile.\n{left_toe}"
    expect receive("cy") == "* bob mirrored the tile.\n"
    expect send("dee", "look") == elsewhere
    expect send("ann", "mirror") == "You mirrored the tile.\n{right_toe}"
    expect send("ann", "history")
      .starts_with("Step 5: ann mirrored the tile.\nStep 4: bob mirrored the tile.\n")
    expect send("ann", "help").contains("\nmirror ")
  })
}

test "a mirrored floor of quarter turns takes the opposite pushes, and so does its child" {
  with_players("ann", () => {
    _ = send("ann", "go 3")
    for label in "o6 o5 o4 m6 m5 m4".words() { _ = send("ann", "push {label}") }
    expect send("ann", "mirror").starts_with("""
      You mirrored the tile.
      Room 3, Cobalt Anole: a founding hall, repeated by reversed quarter turns.
      """)
    floor = send("ann", "look")
    power_loss()
    start([])
    join("bob")
    expect send("bob", "go 3") == floor

    // Before the mirror, j8 would have woken it.
    woken = send("bob", "push q8")
    expect woken.starts_with("You pushed out q8, and every copy gave up its o7.\n")
    expect woken.ends_with("Follow it: go 4\n")
    _ = send("bob", "restore 6")
    expect send("bob", "push j8").starts_with("You pushed out j8, and every copy gave up its l7.\n")
    expect send("bob", "lizard 4").ends_with(picture_in(woken))
    expect send("bob", "go 4").contains("child of room 3, repeated by reversed quarter turns.\n")
    expect send("bob", "tree").count("(quarter turns)") == 1
  })
}

// ## Refusals and failed saves

// What to type once room 1 has had `push q9`, and how that step is then told.
table Command | line: Str   | deed: Str {
  restore     | "restore 0" | "restored step 0"
  mirror      | "mirror"    | "mirrored the tile"
}

// Expects Ann's line to get this reply, to make no step, and to go unheard by Bob.
fn expect_no_step(line: Str, reply: Str) {
  _ = receive("bob")
  (floor, listing) = (send("ann", "look"), send("ann", "history"))
  expect send("ann", line) == "{reply}\n"
  expect send("ann", "look") == floor and send("ann", "history") == listing
  expect receive("bob") == ""
}

test "a restore or a mirror that's refused is no step, and nobody hears of it" {
  with_players("ann bob", () => {
    expect_no_step("mirror", "Refused: the floor has that shape already.")
    expect send("ann", "history") == first_step
    _ = send("ann", "push q9")
    expect_no_step("restore 1", "Refused: the floor has that shape already.")
    expect_no_step("restore 2", "This floor has no step 2. Try: history")
  })
}

test "a restore or a mirror on a full disk is no step, and works once there's room" {
  with_players("ann bob", () => {
    command = each(Command.all)
    _ = send("ann", "push q9")
    listing = send("ann", "history")
    set_disk_fault(:full)
    expect_no_step(
      command.line,
      "That {command.name} couldn't be saved, so nothing changed. Try again later.",
    )
    set_disk_fault(:ok)
    scenarios.wait(1s)  // The store first has to set its reserve of disk space aside again.
    expect send("ann", command.line).starts_with("You {command.deed}.")
    expect send("ann", "history") == "Step 2: ann {command.deed}.\n{listing}"
  })
}

test "a restore or a mirror whose save may have failed says so" {
  with_players("ann", () => {
    command = each(Command.all)
    _ = send("ann", "push q9")
    set_disk_fault(:error)
    expect send("ann", command.line)
      == "That {command.name} may or may not have been saved. Look before you try again.\n"
  })
}

// Ann sends the command while anything may fail. Returns the floor if that made a step.
fn try_under_faults(command: Command) -> Text? {
  toe = picture_in(send("ann", "push q9"))
  reply = simulate(() => send("ann", command.line))

  // If the connection was reset, a slow save could otherwise land between the reads.
  scenarios.wait(10s)
  join("reader")
  (listed, floor) = (deeds_listed("reader"), ask("reader", "look"))
  expect ask("reader", "show 1") == "Room 1 at step 1.\n{toe}"
  if picture_in(floor) == toe {
    expect listed == ["ann pushed out q9"]
    expect not reply.contains("You ")  // That begins any confirmation.
    return none
  }

  expect listed == ["ann pushed out q9", "ann {command.deed}"]
  expect not reply.contains("nothing changed")
  floor
}

test "whatever fails, a restore is one step or none, and is kept if it was confirmed" {
  with_players("ann", () => {
    square = send("ann", "look")
    if try_under_faults(:restore) is some(floor) { expect floor == square }
  })
}

test "whatever fails, a mirror is one step or none, and is kept if it was confirmed" {
  with_players("ann", () => {
    if try_under_faults(:mirror) is some(floor) { expect tile_in(floor) == square_with("j9", "p9") }
  })
}

// ## Rivals

// Ann and Bob send the command just as Cy pushes q7, and all three have to hear what the history
// lists. Returns that list.
fn race_with_push(command: Command) -> List<Text> {
  (players, lines) = (["ann", "bob", "cy"], [command.line, command.line, "push q7"])
  _ = send("ann", "push q9")
  for player in players { _ = receive(player) }
  heard = simulate(only: [], () => tasks.map_index(3, i => send(players[i], lines[i])))
  stories = List.filled_by(3, i => deeds_heard(players[i], heard[i] + receive(players[i])))
  listed = deeds_listed("ann")
  for story in stories { expect story == listed[1..] }
  listed
}

test "when two restore the same step as a third pushes, all hear what the history lists" {
  with_players("ann bob cy", () => {
    listed = race_with_push(:restore)

    // The second restore is accepted only if the push came between the two.
    kinds = listed.map(deed => if deed.contains("restored") { "restore" } else { "push" }).join(" ")
    expect ["push push restore", "push restore push", "push restore push restore"].has(kinds)
  })
}

test "when two mirror as a third pushes, none is lost, and all hear what the history lists" {
  with_players("ann bob cy", () => {
    listed = race_with_push(:mirror)
    expect listed.size == 4

    // Cy's toe ends up on the left only if it came between the two mirrors.
    is_between = listed[2] == "cy pushed out q7"
    expect tile_in(ask("ann", "look"))
      == if is_between { square_with("q9 j7", "k9 p7") } else { square_with("q9 q7", "k9 k7") }
  })
}

// Ann makes the pushes, and Bob pushes `label` while her command is being saved.
fn expect_turned_away(pushes: [Text], command: Command, label: Str) {
  _ = send("bob", "watch off")
  for push in pushes {
    expect send("ann", "push {push}").starts_with("You pushed out")
  }

  _ = receive("bob")
  set_disk_fault(:slow(2s))
  _ = write_bytes("ann", "{command.line}\n", 100ms)
  expect send("bob", "push {label}").contains("No square in view has that label.")
}

test "a push is turned away if a restore has just taken its square out of view" {
  with_players("ann bob", () => {
    rows = [6, 5, 4, 3, 2, 1, 99, 98]
    creep_up = rows.flat_map(row => "k l m n o p".words().map(column => "{column}{row}"))
    expect_turned_away(creep_up, :restore, "k97")
  })
}

test "a push is turned away if a mirror has just taken its square out of view" {
  with_players("ann bob", () => {
    columns = "q r s t u v w x y".words().list()
    creep_right = columns.flat_map(column => List.filled_by(6, down => "{column}{7 + down}"))
    expect_turned_away(creep_right, :mirror, "z7")
    expect ask("bob", "push a7").starts_with("You pushed out a7, and every copy gave up its g7.")
  })
}
