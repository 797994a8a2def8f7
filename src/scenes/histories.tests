// Listing and showing a floor's past.
import server/scenarios { power_loss, start }
import ../reading { picture_in }
import ./client { join, nearly_form_lizard, receive, send, with_players }

with scenarios

test "each floor lists its own accepted pushes, with who made them, even after a power failure" {
  with_players("ann bob", () => {
    _ = send("ann", "push q9")
    expect send("bob", "push a1").contains("Refused")
    _ = send("bob", "push q7")
    power_loss()
    start([])
    join("cy")
    expect send("cy", "history") == """
      Step 2: bob pushed out q7, giving up k7.
      Step 1: ann pushed out q9, giving up k9.
      Step 0: the floor's history begins.

      """
    _ = send("cy", "go 2")
    expect send("cy", "history") == "Step 0: the floor's history begins.\n"
  })
}

test "a step is shown as look drew it, in the player's present colors, and nothing changes" {
  with_players("ann bob", () => {
    square = picture_in(send("ann", "look"))
    plain = picture_in(send("ann", "push q9"))
    colored = picture_in(send("ann", "color on"))
    expect send("ann", "show 1") == "Room 1 at step 1.\n{colored}"
    now = send("bob", "push q7")
    _ = receive("ann")

    expect send("bob", "show 0") == "Room 1 at step 0.\n{square}"
    expect send("bob", "show 01") == "Room 1 at step 1.\n{plain}"
    expect send("bob", "show 3") == "This floor has no step 3. Try: history\n"
    expect now.ends_with(send("bob", "look"))
    expect receive("ann") == ""
  })
}

test "a lizard is shown as it woke, from any room, after its floor has been spoiled" {
  with_players("ann bob", () => {
    finish = nearly_form_lizard("ann")
    _ = receive("bob")
    woken = picture_in(send("bob", finish))
    _ = receive("ann")
    colored = picture_in(send("ann", "color on"))
    _ = send("ann", "push o11")
    _ = send("bob", each("go 1", "go 2", "go 4"))
    _ = receive("ann")
    heading = "The lizard of room 4 was woken by bob in room 1, at step 9.\n"
    expect send("bob", "lizard 4") == heading + woken
    expect send("ann", "lizard 4") == heading + colored
    expect send("bob", "lizard 3") == "Room 3 is a founding hall, so no lizard paved it.\n"
    expect send("bob", "lizard 5") == "Room 5 is still empty. Try: rooms\n"
  })
}

test "help lists the commands for histories" {
  with_players("ann", () => {
    expect send("ann", "help")
      .contains(each("\nhistory [N] ", "\nshow N ", "\nrestore N ", "\nlizard N "))
  })
}
