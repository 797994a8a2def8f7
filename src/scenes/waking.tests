// Lizards that wake and pave new rooms.
import tasks
import server/scenarios { power_loss, set_disk_fault, start, write_bytes }
import ../reading { picture_in }
import ./client { join, nearly_form_lizard, receive, send, with_players }

with scenarios

test "a player follows a lizard to its room, and finds it in the family tree" {
  with_players("ann", () => {
    expect send("ann", nearly_form_lizard("ann")).ends_with("Follow it: go 4\n")
    expect send("ann", "go 4").starts_with("Room 4, Russet Iguana: child of room 1")
    expect send("ann", "tree").contains("(sliding)\n`- 4, Russet Iguana  <- you are here\n2, ")
    expect send("ann", "tree 4").starts_with("Ancestors: 1\n4, ")
    expect send("ann", "tree 1 5") == "1, Amber Gecko (sliding)\n"
  })
}

test "a player is told why a floor rests or is a twin's, even after a power failure" {
  with_players("ann", () => {
    finish = nearly_form_lizard("ann")
    _ = send("ann", finish)
    power_loss()
    start([])
    join("bob")
    expect send("bob", "look")
      .ends_with("\nThis floor's lizard has left. To wake another, unmake it and form a new one.\n")
    expect send("bob", "push o11").ends_with(" Limbs @@: 4 (needs 5).\n")
    expect send("bob", finish)
      .ends_with("\nThis very lizard woke once before, and went to room 4. Vary it.\n")
    expect send("bob", "rooms").ends_with("\n4 rooms are paved.\n")
    expect send("bob", "push q5").ends_with("Follow it: go 5\n")
  })
}

test "when two players finish the same lizard at once, one wakes" {
  with_players("ann", () => {
    finish = nearly_form_lizard("ann")
    join("bob")
    replies = simulate(only: [], () => tasks.map(["ann", "bob"], player => send(player, finish)))
    expect replies.count(reply => reply.contains("You pushed out")) == 1
    expect send("ann", "rooms").ends_with("\n4 rooms are paved.\n")
  })
}

test "whatever fails, a push and its lizard are saved together, and kept if they were confirmed" {
  with_players("ann", () => {
    finish = nearly_form_lizard("ann")
    reply = simulate(() => send("ann", finish))

    // If the connection was reset, a slow save could otherwise land between the two reads.
    scenarios.wait(10s)
    join("reader")
    listing = send("reader", "rooms")
    if send("reader", "look").contains("This floor's lizard has left.") {
      expect listing.ends_with("\n4 rooms are paved.\n")
      expect send("reader", "lizard 4").ends_with(picture_in(send("reader", "look")))
      expect not reply.contains("nothing changed")
    } else {
      expect listing.ends_with("\n3 rooms are paved.\n")
      expect not reply.contains("You pushed out")
    }
  })
}

test "a push and its lizard appear together, even if its player leaves during a slow save" {
  with_players("ann", () => {
    finish = nearly_form_lizard("ann")
    before = send("ann", "look")
    set_disk_fault(:slow(2s))
    expect write_bytes("ann", "{finish}\n", 100ms).bytes() == ""
    scenarios.close("ann")

    join("reader")
    expect send("reader", "rooms").ends_with("\n3 rooms are paved.\n")
    expect send("reader", "look") == before
    scenarios.wait(10s)
    expect receive("reader").contains("This floor's lizard has left.")
    expect send("reader", "rooms").ends_with("\n4 rooms are paved.\n")
  })
}
