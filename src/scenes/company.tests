// Walking, speaking and watching.
import server/scenarios
import ./client { nearly_form_lizard, receive, send, with_players }

with scenarios

test "a player walks to a paved room, but not to an empty one" {
  with_players("ann", () => {
    expect send("ann", "look").starts_with("Room 1, Amber Gecko: a founding hall")
    expect send("ann", "go 3").starts_with("Room 3, Cobalt Anole: a founding hall")
    expect send("ann", each("go 4", "tree 4")) == "Room 4 is still empty. Try: rooms\n"
    expect send("ann", "look").starts_with("Room 3")
  })
}

test "speech and pushes reach the room, and a waking reaches everyone" {
  with_players("ann bob cy", () => {
    _ = send("cy", "go 2")
    for player in ["ann", "bob"] { expect receive(player) == "* cy walks to room 2.\n" }
    expect send("cy", "who") == "Room 1, Amber Gecko: ann, bob\nRoom 2, Jade Skink: cy\n"
    expect send("ann", "say nice toe") == "You say: nice toe\n"
    expect receive("bob") == "ann says: nice toe\n"

    finish = nearly_form_lizard("ann")
    seen = receive("bob")
    expect seen.starts_with("* ann pushed out q8, and every copy gave up its k8.\nRoom 1")
    expect seen.ends_with(send("ann", "look"))
    expect receive("cy") == ""

    _ = send("bob", "watch off")
    _ = send("ann", finish)
    waking = "* A lizard peels itself off floor 1 and crawls to an empty room! Follow it: go 4\n"
    expect receive("bob") == "* ann pushed out o5, and every copy gave up its o11.\n{waking}"
    expect receive("cy") == waking
  })
}

test "help, a blank line and a walk to one's own room disturb nobody" {
  with_players("ann bob", () => {
    expect send("ann", "help").contains("a body of 12 squares, at least two thick, and\n5 limbs")
    expect send("ann", " ") == ""
    expect send("ann", "go 1").starts_with("Room 1")
    expect receive("bob") == ""
  })
}

test "a player who watches again sees the floor redrawn" {
  with_players("ann bob", () => {
    expect send("bob", "watch off") == "The floor won't be redrawn when others push.\n"
    expect send("bob", "watch on") == "The floor will be redrawn when others push.\n"
    _ = send("ann", "push q9")
    expect receive("bob").ends_with(send("ann", "look"))
  })
}

test "color is only for the player who asks for it" {
  with_players("ann bob", () => {
    plain = send("ann", "look")
    expect not plain.contains("\u{1b}") and send("ann", "color on").contains("\u{1b}")
    expect send("bob", "look") == plain
    expect send("ann", "color off") == plain
  })
}
