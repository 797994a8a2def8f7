// Pushes that are accepted, refused, contested or unsaved.
import tasks
import server/scenarios { power_loss, set_disk_fault, start }
import ./client { join, receive, send, with_players }

with scenarios

test "a push reshapes every copy, for everyone, and only in that room" {
  with_players("ann bob cy", () => {
    elsewhere = send("cy", "go 2")
    expect receive("ann") == "* cy walks to room 2.\n"
    expect send("ann", "push q9").starts_with("You pushed out q9, and every copy gave up its k9.\n")
    expect send("bob", "look").contains(" 9 . . . . . ////////////############////////////. . .  9")
    expect send("cy", "look") == elsewhere
  })
}

test "a refused push shows the squares at fault, and changes nothing" {
  with_players("ann", () => {
    for label in "q8 r8 q10 r10".words() { _ = send("ann", "push {label}") }
    before = send("ann", "look")
    expect send("ann", "push r9") == """
      Refused: trading l9 for r9 would enclose a hole () at q9, and split off !! k9.
         j k l m n o p q r s
       6 . . . . . . . . . .  6
       7 . ############. . .  7
       8 . . . ############.  8
       9 . !!. ########()##.  9
      10 . . . ############.  10
      11 . ############. . .  11
      12 . ############. . .  12
      13 . . . . . . . . . .  13
         j k l m n o p q r s

      """
    expect send("ann", "push q8") == "Refused: q8 is part of the tile already.\n"
    expect send("ann", "push q99").starts_with("No square in view has that label.")
    expect send("ann", "look") == before
  })
}

test "when two pushes are each safe alone but split the tile together, just one is accepted" {
  with_players("ann bob", () => {
    _ = send("ann", "push q7")
    replies = simulate(
      only: [],
      () => tasks.map(
        [("ann", "push r7"), ("bob", "push k7")],
        ((player, line)) => send(player, line),
      ),
    )
    expect replies.count(reply => reply.contains("You pushed out")) == 1
    expect replies.count(reply => reply.contains("would split off !! r7.")) == 1
  })
}

test "pushes that arrive together are all kept" {
  with_players("ann player0 player1 player2", () => {
    simulate(only: [], () => {
      _ = tasks.map_index(3, i => send("player{i}", "push q{7 + i}"))
    })

    for row in 7..10 {
      expect send("ann", "push q{row}").contains("is part of the tile already")
    }
  })
}

test "a push that can't be saved says so, and isn't shown" {
  with_players("ann", () => {
    before = send("ann", "look")
    set_disk_fault(:full)
    expect send("ann", "push q9").starts_with("That push couldn't be saved")
    expect send("ann", "look") == before
    set_disk_fault(:ok)
    expect send("ann", "push q9").starts_with("You pushed out q9")
  })
}

test "a label that's out of view gets its usual answer while the disk is failing" {
  with_players("ann", () => {
    set_disk_fault(each(:full, :error))
    expect send("ann", "push q9").contains("saved")
    expect send("ann", "push q99").starts_with("No square in view has that label.")
  })
}

test "a confirmed push survives a power failure" {
  with_players("ann", () => {
    _ = send("ann", "push q9")
    before = send("ann", "look")
    power_loss()
    start([])
    join("bob")
    expect send("bob", "look") == before
  })
}
