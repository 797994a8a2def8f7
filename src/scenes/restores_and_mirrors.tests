// Restores and mirrors, which both replace the whole tile.
import tasks
import server/scenarios { power_loss, set_disk_fault, start, write_bytes }
import ../reading { deeds_heard, first_step, picture_in, square_with, tile_in }
import ./client { ask, deeds_listed, join, receive, send, with_players }

with scenarios

// ## Restoring

test "a restore is heard in its room, redrawn for watchers, and can be undone" {
  with_players("ann bob cy dee", () => {
    square = send("ann", "look")
    _ = send("cy", "watch off")
    _ = send("dee", "go 2")
    _ = send("ann", "push q9")
    toe = send("ann", "look")
    for player in ["bob", "cy"] { _ = receive(player) }

    expect send("bob", "restore 0") == "You restored step 0.\n{square}"
    expect receive("ann") == "* bob restored step 0.\n{square}"
    expect receive("cy") == "* bob restored step 0.\n"
    expect receive("dee") == ""
    expect send("ann", "restore 1") == "You restored step 1.\n{toe}"
    expect send("ann", "history")
      .starts_with("Step 3: ann restored step 1.\nStep 2: bob restored step 0.\n")
  })
}

test "a restore that's refused or can't be saved is no step, and nobody hears of it" {
  with_players("ann bob", () => {
    _ = send("ann", "push q9")
    _ = receive("bob")
    (floor, listing) = (send("ann", "look"), send("ann", "history"))
    expect send("ann", "restore 1") == "Refused: the floor has that shape already.\n"
    expect send("ann", "restore 2") == "This floor has no step 2. Try: history\n"
    set_disk_fault(:full)
    expect send("ann", "restore 0")
      == "That restore couldn't be saved, so nothing changed. Try again later.\n"
    expect send("ann", "look") == floor and send("ann", "history") == listing
    expect receive("bob") == ""
    set_disk_fault(:ok)
    scenarios.wait(1s)  // The store first has to set its reserve of disk space aside again.
    expect send("ann", "restore 0").starts_with("You restored step 0.")
    expect send("ann", "history") == "Step 2: ann restored step 0.\n{listing}"
  })
}

test "a restore whose save may have failed says so" {
  with_players("ann", () => {
    _ = send("ann", "push q9")
    set_disk_fault(:error)
    expect send("ann", "restore 0")
      == "That restore may or may not have been saved. Look before you try again.\n"
  })
}

test "a push is turned away if a restore has just taken its square out of view" {
  with_players("ann bob", () => {
    _ = send("bob", "watch off")
    for row in "6 5 4 3 2 1 99 98".words() {
      for column in "k l m n o p".words() {
        expect send("ann", "push {column}{row}").starts_with("You pushed out")
      }
    }

    _ = receive("bob")
    set_disk_fault(:slow(2s))
    _ = write_bytes("ann", "restore 0\n", 100ms)
    expect send("bob", "push k97").contains("No square in view has that label.")
  })
}

test "when two restore the same step as a third pushes, all hear what the history lists" {
  players = ["ann", "bob", "cy"]
  with_players(players.join(" "), () => {
    _ = send("ann", "push q9")
    for player in players { _ = receive(player) }
    heard = simulate(
      only: [],
      () => tasks.map_index(3, i => send(players[i], ["restore 0", "restore 0", "push q7"][i])),
    )
    stories = List.filled_by(3, i => deeds_heard(players[i], heard[i] + receive(players[i])))
    listed = deeds_listed("ann")
    for story in stories { expect story == listed[1..] }

    // The second restore is accepted only if the push came between the two.
    kinds = listed.map(deed => if deed.contains("restored") { "restore" } else { "push" }).join(" ")
    expect ["push push restore", "push restore push", "push restore push restore"].has(kinds)
  })
}

test "whatever fails, a restore is one step or none, and is kept if it was confirmed" {
  with_players("ann", () => {
    square = send("ann", "look")
    toe = picture_in(send("ann", "push q9"))
    reply = simulate(() => send("ann", "restore 0"))

    // If the connection was reset, a slow save could otherwise land between the reads.
    scenarios.wait(10s)
    join("reader")
    listed = deeds_listed("reader")
    if ask("reader", "look") == square {
      expect listed == ["ann pushed out q9", "ann restored step 0"]
      expect not reply.contains("nothing changed")
    } else {
      expect listed == ["ann pushed out q9"]
      expect not reply.contains("You restored")
    }

    expect ask("reader", "show 1") == "Room 1 at step 1.\n{toe}"
  })
}

// ## Mirroring

test "a mirror is heard in its room, redrawn for watchers, and undone by another" {
  with_players("ann bob cy dee", () => {
    _ = send("cy", "watch off")
    elsewhere = send("dee", "go 2")
    _ = ask("ann", "push j8")
    left_toe = ask("ann", "look")
    for label in ["p8", "q8"] { _ = ask("ann", "push {label}") }
    right_toe = ask("ann", "look")
    for player in ["bob", "cy"] { _ = receive(player) }

    expect send("bob", "mirror") == "You mirrored the tile.\n{left_toe}"
    expect receive("ann") == "* bob mirrored the tile.\n{left_toe}"
    expect receive("cy") == "* bob mirrored the tile.\n"
    expect send("dee", "look") == elsewhere
    expect send("ann", "mirror") == "You mirrored the tile.\n{right_toe}"
    expect send("ann", "history")
      .starts_with("Step 5: ann mirrored the tile.\nStep 4: bob mirrored the tile.\n")
    expect send("ann", "help").contains("\nmirror ")
  })
}

test "a mirror that's refused or can't be saved is no step, and nobody hears of it" {
  with_players("ann bob", () => {
    expect send("ann", "mirror") == "Refused: the floor has that shape already.\n"
    expect send("ann", "history") == first_step and receive("bob") == ""
    _ = send("ann", "push q9")
    _ = receive("bob")
    (floor, listing) = (send("ann", "look"), send("ann", "history"))
    set_disk_fault(:full)
    expect send("ann", "mirror")
      == "That mirror couldn't be saved, so nothing changed. Try again later.\n"
    expect send("ann", "look") == floor and send("ann", "history") == listing
    expect receive("bob") == ""
    set_disk_fault(:ok)
    scenarios.wait(1s)  // The store first has to set its reserve of disk space aside again.
    expect send("ann", "mirror").starts_with("You mirrored the tile.")
    expect send("ann", "history") == "Step 2: ann mirrored the tile.\n{listing}"
  })
}

test "a mirror whose save may have failed says so" {
  with_players("ann", () => {
    _ = send("ann", "push q9")
    set_disk_fault(:error)
    expect send("ann", "mirror")
      == "That mirror may or may not have been saved. Look before you try again.\n"
  })
}

test "a mirrored floor of quarter turns takes the opposite pushes, and so does its child" {
  with_players("ann", () => {
    _ = send("ann", "go 3")
    for label in "o6 o5 o4 m6 m5 m4".words() { _ = send("ann", "push {label}") }
    expect send("ann", "mirror").starts_with("""
      You mirrored the tile.
      Room 3, Cobalt Anole: a founding hall, repeated by reversed quarter turns.
      """)
    floor = send("ann", "look")
    power_loss()
    start([])
    join("bob")
    expect send("bob", "go 3") == floor

    // Before the mirror, j8 would have woken it.
    woken = send("bob", "push q8")
    expect woken.starts_with("You pushed out q8, and every copy gave up its o7.\n")
    expect woken.ends_with("Follow it: go 4\n")
    _ = send("bob", "restore 6")
    expect send("bob", "push j8").starts_with("You pushed out j8, and every copy gave up its l7.\n")
    expect send("bob", "lizard 4").ends_with(picture_in(woken))
    expect send("bob", "go 4").contains("child of room 3, repeated by reversed quarter turns.\n")
    expect send("bob", "tree").count("(quarter turns)") == 1
  })
}

test "when two mirror as a third pushes, none is lost, and all hear what the history lists" {
  players = ["ann", "bob", "cy"]
  with_players(players.join(" "), () => {
    _ = send("ann", "push q9")
    for player in players { _ = receive(player) }
    heard = simulate(
      only: [],
      () => tasks.map_index(3, i => send(players[i], ["mirror", "mirror", "push q7"][i])),
    )
    stories = List.filled_by(3, i => deeds_heard(players[i], heard[i] + receive(players[i])))
    listed = deeds_listed("ann")
    for story in stories { expect story == listed[1..] }
    expect listed.size == 4

    // Cy's toe ends up on the left only if it came between the two mirrors.
    is_between = listed[2] == "cy pushed out q7"
    expect tile_in(ask("ann", "look"))
      == if is_between { square_with("q9 j7", "k9 p7") } else { square_with("q9 q7", "k9 k7") }
  })
}

test "a push is turned away if a mirror has just taken its square out of view" {
  with_players("ann bob", () => {
    _ = send("bob", "watch off")
    for column in "q r s t u v w x y".words() {
      for row in 7..=12 {
        expect send("ann", "push {column}{row}").starts_with("You pushed out")
      }
    }

    _ = receive("bob")
    set_disk_fault(:slow(2s))
    _ = write_bytes("ann", "mirror\n", 100ms)
    expect send("bob", "push z7").contains("No square in view has that label.")
    expect ask("bob", "push a7").starts_with("You pushed out a7, and every copy gave up its g7.")
  })
}

test "whatever fails, a mirror is one step or none, and is kept if it was confirmed" {
  with_players("ann", () => {
    toe = picture_in(send("ann", "push q9"))
    reply = simulate(() => send("ann", "mirror"))

    // If the connection was reset, a slow save could otherwise land between the reads.
    scenarios.wait(10s)
    join("reader")
    (listed, floor) = (deeds_listed("reader"), ask("reader", "look"))
    if picture_in(floor) == toe {
      expect listed == ["ann pushed out q9"]
      expect not reply.contains("You mirrored")
    } else {
      expect tile_in(floor) == square_with("j9", "p9")
      expect listed == ["ann pushed out q9", "ann mirrored the tile"]
      expect not reply.contains("nothing changed")
    }

    expect ask("reader", "show 1") == "Room 1 at step 1.\n{toe}"
  })
}
