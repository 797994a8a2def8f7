// These tests run the real main on a simulated network, disk and clock.
import tasks
import server/scenarios { checkpoint, power_loss, send_sigterm, set_disk_fault, start, write_bytes }
import ./reading { listed_steps, picture_in, square_with, tile_in }
import ./sketch { pushes_to_lizard }

with scenarios

fn with_server(scenario: fn()) {
  scenarios.run(main, settings: ["--listen", "127.0.0.1:8090"], scenario)
}

// Sends a line on the player's connection, which stays open, and returns what comes back.
fn send(player: Str, line: Str) -> Text {
  write_bytes(player, "{line}\n", 10s).bytes().utf8_lossy()
}

fn receive(player: Str) -> Text { write_bytes(player, "", 1s).bytes().utf8_lossy() }

pub fn join(player: Str) { expect send(player, player).contains("Room 1, Amber Gecko") }

// Starts with these players in room 1, and nothing left for them to read.
fn with_players(players: Str, scenario: fn()) {
  with_server(() => {
    for player in players.words() { join(player) }
    for player in players.words() { _ = receive(player) }
    scenario()
  })
}

test "the three halls are paved once, however often the server starts" {
  with_players("ann", () => {
    listing = send("ann", "rooms")
    expect listing.ends_with("\n3 rooms are paved.\n")
    send_sigterm()
    start([])
    join("bob")
    expect send("bob", "rooms") == listing
  })
}

test "a player walks to a paved room, but not to an empty one" {
  with_players("ann", () => {
    expect send("ann", "look").starts_with("Room 1, Amber Gecko: a founding hall")
    expect send("ann", "go 3").starts_with("Room 3, Cobalt Anole: a founding hall")
    expect send("ann", each("go 4", "tree 4")) == "Room 4 is still empty. Try: rooms\n"
    expect send("ann", "look").starts_with("Room 3")
  })
}

test "a typo keeps the connection open, and quit closes it" {
  with_players("ann", () => {
    expect send("ann", "roms") == "I didn't follow that. Try: help\n"
    reply = write_bytes("ann", "quit\r\nrooms\r\n", 1s)
    expect reply.bytes() == "Goodbye.\n"
    expect reply.is_closed()
  })
}

test "a shutdown doesn't wait for an idle player" {
  with_players("ann", () => {
    _ = send("ann", "rooms")
    since = checkpoint()
    send_sigterm()
    expect since.exit_codes() == [0]
    expect checkpoint().at - since.at < 1000
    expect receive("ann") == "The halls are closing. Goodbye.\n"
  })
}

// ## Pushing

test "a push reshapes every copy, for everyone, and only in that room" {
  with_players("ann bob cy", () => {
    elsewhere = send("cy", "go 2")
    expect receive("ann") == "* cy walks to room 2.\n"
    expect send("ann", "push q9").starts_with("You pushed out q9, and every copy gave up its k9.\n")
    expect send("bob", "look").contains(" 9 . . . . . ////////////############////////////. . .  9")
    expect send("cy", "look") == elsewhere
  })
}

test "a refused push shows the squares at fault, and changes nothing" {
  with_players("ann", () => {
    for label in "q8 r8 q10 r10".words() { _ = send("ann", "push {label}") }
    before = send("ann", "look")
    expect send("ann", "push r9") == """
      Refused: trading l9 for r9 would enclose a hole () at q9, and split off !! k9.
         j k l m n o p q r s
       6 . . . . . . . . . .  6
       7 . ############. . .  7
       8 . . . ############.  8
       9 . !!. ########()##.  9
      10 . . . ############.  10
      11 . ############. . .  11
      12 . ############. . .  12
      13 . . . . . . . . . .  13
         j k l m n o p q r s

      """
    expect send("ann", "push q8") == "Refused: q8 is part of the tile already.\n"
    expect send("ann", "push q99").starts_with("No square in view has that label.")
    expect send("ann", "look") == before
  })
}

test "when two pushes are each safe alone but split the tile together, just one is accepted" {
  with_players("ann bob", () => {
    _ = send("ann", "push q7")
    replies = simulate(
      only: [],
      () => tasks.map(
        [("ann", "push r7"), ("bob", "push k7")],
        ((player, line)) => send(player, line),
      ),
    )
    expect replies.count(reply => reply.contains("You pushed out")) == 1
    expect replies.count(reply => reply.contains("would split off !! r7.")) == 1
  })
}

test "pushes that arrive together are all kept" {
  with_players("ann player0 player1 player2", () => {
    simulate(only: [], () => {
      _ = tasks.map_index(3, i => send("player{i}", "push q{7 + i}"))
    })

    for row in 7..10 {
      expect send("ann", "push q{row}").contains("is part of the tile already")
    }
  })
}

test "a push that can't be saved says so, and isn't shown" {
  with_players("ann", () => {
    before = send("ann", "look")
    set_disk_fault(:full)
    expect send("ann", "push q9").starts_with("That push couldn't be saved")
    expect send("ann", "look") == before
    set_disk_fault(:ok)
    expect send("ann", "push q9").starts_with("You pushed out q9")
  })
}

test "a label that's out of view gets its usual answer while the disk is failing" {
  with_players("ann", () => {
    set_disk_fault(each(:full, :error))
    expect send("ann", "push q9").contains("saved")
    expect send("ann", "push q99").starts_with("No square in view has that label.")
  })
}

test "a confirmed push survives a power failure" {
  with_players("ann", () => {
    _ = send("ann", "push q9")
    before = send("ann", "look")
    power_loss()
    start([])
    join("bob")
    expect send("bob", "look") == before
  })
}

// ## Waking

// Leaves room 1 one push short of a lizard, and returns the command that would finish it.
fn nearly_form_lizard(player: Str) -> Text {
  (most, last) = pushes_to_lizard(:slide).cut_last(' ')
  for label in most.words() {
    expect send(player, "push {label}").contains("You pushed out")
  }

  "push {last else ""}"
}

test "a player follows a lizard to its room, and finds it in the family tree" {
  with_players("ann", () => {
    expect send("ann", nearly_form_lizard("ann")).ends_with("Follow it: go 4\n")
    expect send("ann", "go 4").starts_with("Room 4, Russet Iguana: child of room 1")
    expect send("ann", "tree").contains("(sliding)\n`- 4, Russet Iguana  <- you are here\n2, ")
    expect send("ann", "tree 4").starts_with("Ancestors: 1\n4, ")
    expect send("ann", "tree 1 5") == "1, Amber Gecko (sliding)\n"
  })
}

test "a player is told why a floor rests or is a twin's, even after a power failure" {
  with_players("ann", () => {
    finish = nearly_form_lizard("ann")
    _ = send("ann", finish)
    power_loss()
    start([])
    join("bob")
    expect send("bob", "look")
      .ends_with("\nThis floor's lizard has left. To wake another, unmake it and form a new one.\n")
    expect send("bob", "push o11").ends_with(" Limbs @@: 4 (needs 5).\n")
    expect send("bob", finish)
      .ends_with("\nThis very lizard woke once before, and went to room 4. Vary it.\n")
    expect send("bob", "rooms").ends_with("\n4 rooms are paved.\n")
    expect send("bob", "push q5").ends_with("Follow it: go 5\n")
  })
}

test "when two players finish the same lizard at once, one wakes" {
  with_players("ann", () => {
    finish = nearly_form_lizard("ann")
    join("bob")
    replies = simulate(only: [], () => tasks.map(["ann", "bob"], player => send(player, finish)))
    expect replies.count(reply => reply.contains("You pushed out")) == 1
    expect send("ann", "rooms").ends_with("\n4 rooms are paved.\n")
  })
}

test "whatever fails, a push and its lizard are saved together, and kept if they were confirmed" {
  with_players("ann", () => {
    finish = nearly_form_lizard("ann")
    reply = simulate(() => send("ann", finish))

    // If the connection was reset, a slow save could otherwise land between the two reads.
    scenarios.wait(10s)
    join("reader")
    listing = send("reader", "rooms")
    if send("reader", "look").contains("This floor's lizard has left.") {
      expect listing.ends_with("\n4 rooms are paved.\n")
      expect send("reader", "lizard 4").ends_with(picture_in(send("reader", "look")))
      expect not reply.contains("nothing changed")
    } else {
      expect listing.ends_with("\n3 rooms are paved.\n")
      expect not reply.contains("You pushed out")
    }
  })
}

test "a push and its lizard appear together, even if its player leaves during a slow save" {
  with_players("ann", () => {
    finish = nearly_form_lizard("ann")
    before = send("ann", "look")
    set_disk_fault(:slow(2s))
    expect write_bytes("ann", "{finish}\n", 100ms).bytes() == ""
    scenarios.close("ann")

    join("reader")
    expect send("reader", "rooms").ends_with("\n3 rooms are paved.\n")
    expect send("reader", "look") == before
    scenarios.wait(10s)
    expect receive("reader").contains("This floor's lizard has left.")
    expect send("reader", "rooms").ends_with("\n4 rooms are paved.\n")
  })
}

// ## Company

test "a name is held by one player, until their connection ends" {
  with_players("ann cy", () => {
    expect receive("new") == "Welcome to the Lizard Floor. What's your name?\n"
    expect send("new", "push q9") == "A name is 1 to 20 letters or digits. What's yours?\n"
    expect send("new", "ANN") == "Somebody here has that name. Choose another.\n"
    scenarios.close("ann")
    expect receive("cy") == "* ann leaves.\n"
    expect send("new", "ann").starts_with("Room 1")
    expect receive("cy") == "* ann comes in.\n"
  })
}

test "when several ask for the same name at once, one gets it" {
  with_server(() => {
    replies = simulate(only: [], () => tasks.map_index(3, i => send("client{i}", "ann")))
    expect replies.count(reply => reply.contains("Room 1")) == 1
  })
}

test "speech and pushes reach the room, and a waking reaches everyone" {
  with_players("ann bob cy", () => {
    _ = send("cy", "go 2")
    for player in ["ann", "bob"] { expect receive(player) == "* cy walks to room 2.\n" }
    expect send("cy", "who") == "Room 1, Amber Gecko: ann, bob\nRoom 2, Jade Skink: cy\n"
    expect send("ann", "say nice toe") == "You say: nice toe\n"
    expect receive("bob") == "ann says: nice toe\n"

    finish = nearly_form_lizard("ann")
    seen = receive("bob")
    expect seen.starts_with("* ann pushed out q8, and every copy gave up its k8.\nRoom 1")
    expect seen.ends_with(send("ann", "look"))
    expect receive("cy") == ""

    _ = send("bob", "watch off")
    _ = send("ann", finish)
    waking = "* A lizard peels itself off floor 1 and crawls to an empty room! Follow it: go 4\n"
    expect receive("bob") == "* ann pushed out o5, and every copy gave up its o11.\n{waking}"
    expect receive("cy") == waking
  })
}

test "help, a blank line and a walk to one's own room disturb nobody" {
  with_players("ann bob", () => {
    expect send("ann", "help").contains("a body of 12 squares, at least two thick, and\n5 limbs")
    expect send("ann", " ") == ""
    expect send("ann", "go 1").starts_with("Room 1")
    expect receive("bob") == ""
  })
}

test "a player who watches again sees the floor redrawn" {
  with_players("ann bob", () => {
    expect send("bob", "watch off") == "The floor won't be redrawn when others push.\n"
    expect send("bob", "watch on") == "The floor will be redrawn when others push.\n"
    _ = send("ann", "push q9")
    expect receive("bob").ends_with(send("ann", "look"))
  })
}

test "a player who stops reading holds nobody up, and is told that they missed news" {
  with_players("ann bob", () => {
    speech = "s".repeat(1_000)
    for _ in 0..200 { expect send("ann", "say {speech}") == "You say: {speech}\n" }
    expect receive("bob").ends_with("\n* You fell behind, and missed some news.\n")
    expect send("bob", "look").starts_with("Room 1")
  })
}

test "a player whose client accepts nothing for a minute is dropped" {
  with_players("ann bob", () => {
    speech = "s".repeat(1_000)
    for _ in 0..80 { _ = send("ann", "say {speech}") }
    scenarios.wait(45s)
    expect receive("ann") == ""
    scenarios.wait(15s)
    expect receive("ann") == "* bob leaves.\n"
  })
}

test "a line that's too long ends the connection" {
  with_players("ann bob", () => {
    expect send("ann", "s".repeat(1_025)) == "That line is too long. Goodbye.\n"
    expect receive("bob") == "* ann leaves.\n"
  })
}

test "color is only for the player who asks for it" {
  with_players("ann bob", () => {
    plain = send("ann", "look")
    expect not plain.contains("\u{1b}") and send("ann", "color on").contains("\u{1b}")
    expect send("bob", "look") == plain
    expect send("ann", "color off") == plain
  })
}

test "a flood of commands is slowed to ten a second, and none is dropped" {
  with_players("ann", () => {
    since = checkpoint()
    expected = "You say: hi\n".repeat(150)
    reply = scenarios.write_bytes_until(
      "ann",
      "say hi\n".repeat(150),
      10s,
      so_far => so_far.bytes().size >= expected.size,
    )
    expect reply.bytes() == expected
    expect 5_000 <= checkpoint().at - since.at < 5_500
  })
}

// ## The order of news

test "a player hears of an earlier push before the reply to their own" {
  with_players("ann bob", () => {
    _ = send("bob", "watch off")
    set_disk_fault(:slow(2s))
    _ = write_bytes("ann", "push q9\n", 100ms)
    expect send("bob", "push k9").starts_with("""
      * ann pushed out q9, and every copy gave up its k9.
      You pushed out k9, and every copy gave up its q9.
      """)
  })
}

test "a player who walks away hears the old room's news first, and sees the new floor once" {
  with_players("ann bob", () => {
    new_floor = send("bob", "go 2")
    _ = send("bob", "go 1")

    // Ann's push is saved while Bob's walk, his 101st command, waits its turn.
    set_disk_fault(:slow(50ms))
    _ = write_bytes("ann", "push q9\n", 1ms)
    heard = send("bob", "{"say hi\n".repeat(100)}go 2")
    expect heard.replace("You say: hi\n", "") + receive("bob")
      == "* ann pushed out q9, and every copy gave up its k9.\n{new_floor}"
  })
}

// A full hall couldn't keep up with a picture for each player at each push.
test "pushes that are saved together are drawn together" {
  pushers = List.filled_by(6, i => "player{i}")
  with_players("watcher {pushers.join(" ")}", () => {
    set_disk_fault(:slow(2s))
    for i, player in pushers { _ = write_bytes(player, "push q{7 + i}\n", 100ms) }
    scenarios.wait(10s)
    heard = receive("watcher")
    expect heard.count("pushed out") == 6
    expect 1 <= heard.count("Room 1,") <= 2  // The first push has a save to itself.
  })
}

// Each of the first two halls has one toe, which the first push puts out and the second takes back.
table Hall | number: Int | toe: [Str; 2] {
  first    | 1           | ["q9", "k9"]
  second   | 2           | ["q8", "p11"]
}

// Reads all that a player was sent since they joined. It has to be a true story: each push and
// speech is from the room that they were last shown, and each push undoes the one before.
fn expect_true_story(player: Str, heard: Str) {
  var hall = Hall.first, last_push: Text? = none
  for line in heard.lines() {
    if Hall.all.first_where(it => line.starts_with("Room {it.number},")) is some(shown) {
      if shown != hall { last_push = none }
      hall = shown
    }

    if line.contains(" says: ") { expect line.ends_with(hall.name) }
    if line.cut_text(" pushed out ").1 is some(rest) {
      (square, _) = rest.cut(',')
      expect hall.toe.has(square) and last_push != square
      last_push = square
    }
  }

  // The story ends with the floor as it is.
  square = last_push else return
  expect send(player, "push {square}") == "Refused: {square} is part of the tile already.\n"
}

type PlayerNumber = Int where 0 <= it < 3
type Action = push_out | push_back | speak | walk(Hall)
type Step { player: PlayerNumber, action: Action, pause_ms: u8 }

test "whatever players do while pushes are being saved, each is told a true story" (
  steps: [Step; 20],
) {
  with_players("player0 player1 player2", () => {
    set_disk_fault(:slow(200ms))
    var halls = List.filled(3, Hall.first), heard = List.filled(3, Text(""))
    for Step { player, action, pause_ms } in steps {
      line: Text = match action {
        :push_out => "push {halls[player].toe[0]}"
        :push_back => "push {halls[player].toe[1]}"
        :speak => "say {halls[player].name}"
        :walk(hall) => "go {hall.number}"
      }

      if action is :walk(hall) { halls[player] = hall }
      reply = write_bytes("player{player}", "{line}\n", Duration.from_ms(1 + Int(pause_ms)))
      heard[player].add(reply.bytes().utf8_lossy())
    }

    scenarios.wait(10s)
    for player, so_far in heard {
      expect_true_story("player{player}", so_far + receive("player{player}"))
    }
  })
}

test "in whatever order pushes that arrive together are handled, each player is told a true story" {
  players = ["ann", "bob", "cy", "watcher"]
  with_players(players.join(" "), () => {
    heard = simulate(
      only: [],
      () => tasks.map_index(4, i => send(players[i], ["push q9", "push k9", "push q9", ""][i])),
    )
    for i, player in players { expect_true_story(player, heard[i] + receive(player)) }
  })
}

// ## Time limits

const too_slow = "You took too long. Goodbye.\n"

// Expects the connection to end in two minutes, in spite of what happens every 23 seconds.
fn expect_two_minutes(player: Str, meanwhile: fn()) {
  for _ in 0..5 {
    scenarios.wait(23s)
    meanwhile()
  }

  expect not write_bytes(player, "", 1s).is_closed()
  scenarios.wait(5s)
  reply = write_bytes(player, "", 100ms)
  expect reply.bytes().utf8_lossy() == too_slow
  expect reply.is_closed()
}

test "a visitor has two minutes to give a name, however it trickles in" {
  with_server(() => {
    more = each("", "a")
    _ = receive("new")
    expect_two_minutes("new", () => { _ = write_bytes("new", more, 100ms) })
  })
}

test "a name that's refused earns no more time" {
  with_players("ann", () => {
    name = each("", "ann")
    _ = receive("new")
    expect_two_minutes("new", () => { expect send("new", name).contains("name") })
  })
}

test "a player has two minutes to finish a line, however it trickles in" {
  with_players("ann", () => {
    more = each("", "s")
    _ = write_bytes("ann", "say ", 100ms)
    expect_two_minutes("ann", () => { _ = write_bytes("ann", more, 100ms) })
  })
}

test "hearing news earns no more time to finish a line" {
  with_players("ann bob", () => {
    _ = write_bytes("ann", "say ", 100ms)
    expect_two_minutes("ann", () => {
      _ = send("bob", "say hi")
      expect receive("ann") == "bob says: hi\n"
    })

    expect receive("bob") == "* ann leaves.\n"
  })
}

test "a player who is named just in time may then stay silent, and take their time over each line" {
  with_server(() => {
    _ = receive("ann")
    scenarios.wait(118s)
    join("ann")
    scenarios.wait(24h)
    for _ in 0..2 {
      expect write_bytes("ann", "say ", 100ms).bytes() == ""
      scenarios.wait(118s)
      expect send("ann", "hi") == "You say: hi\n"
    }
  })
}

// ## Histories

test "each floor lists its own accepted pushes, with who made them, even after a power failure" {
  with_players("ann bob", () => {
    _ = send("ann", "push q9")
    expect send("bob", "push a1").contains("Refused")
    _ = send("bob", "push q7")
    power_loss()
    start([])
    join("cy")
    expect send("cy", "history") == """
      Step 2: bob pushed out q7, giving up k7.
      Step 1: ann pushed out q9, giving up k9.
      Step 0: the floor's history begins.

      """
    _ = send("cy", "go 2")
    expect send("cy", "history") == "Step 0: the floor's history begins.\n"
  })
}

test "a step is shown as look drew it, in the player's present colors, and nothing changes" {
  with_players("ann bob", () => {
    square = picture_in(send("ann", "look"))
    plain = picture_in(send("ann", "push q9"))
    colored = picture_in(send("ann", "color on"))
    expect send("ann", "show 1") == "Room 1 at step 1.\n{colored}"
    now = send("bob", "push q7")
    _ = receive("ann")

    expect send("bob", "show 0") == "Room 1 at step 0.\n{square}"
    expect send("bob", "show 01") == "Room 1 at step 1.\n{plain}"
    expect send("bob", "show 3") == "This floor has no step 3. Try: history\n"
    expect now.ends_with(send("bob", "look"))
    expect receive("ann") == ""
  })
}

test "a lizard is shown as it woke, from any room, after its floor has been spoiled" {
  with_players("ann bob", () => {
    finish = nearly_form_lizard("ann")
    _ = receive("bob")
    woken = picture_in(send("bob", finish))
    _ = receive("ann")
    colored = picture_in(send("ann", "color on"))
    _ = send("ann", "push o11")
    _ = send("bob", each("go 1", "go 2", "go 4"))
    _ = receive("ann")
    heading = "The lizard of room 4 was woken by bob in room 1, at step 9.\n"
    expect send("bob", "lizard 4") == heading + woken
    expect send("ann", "lizard 4") == heading + colored
    expect send("bob", "lizard 3") == "Room 3 is a founding hall, so no lizard paved it.\n"
    expect send("bob", "lizard 5") == "Room 5 is still empty. Try: rooms\n"
  })
}

// ## Restoring

test "a restore is heard in its room, redrawn for watchers, and can be undone" {
  with_players("ann bob cy dee", () => {
    square = send("ann", "look")
    _ = send("cy", "watch off")
    _ = send("dee", "go 2")
    _ = send("ann", "push q9")
    toe = send("ann", "look")
    for player in ["bob", "cy"] { _ = receive(player) }

    expect send("bob", "restore 0") == "You restored step 0.\n{square}"
    expect receive("ann") == "* bob restored step 0.\n{square}"
    expect receive("cy") == "* bob restored step 0.\n"
    expect receive("dee") == ""
    expect send("ann", "restore 1") == "You restored step 1.\n{toe}"
    expect send("ann", "history")
      .starts_with("Step 3: ann restored step 1.\nStep 2: bob restored step 0.\n")
  })
}

test "a restore that's refused or can't be saved is no step, and nobody hears of it" {
  with_players("ann bob", () => {
    _ = send("ann", "push q9")
    _ = receive("bob")
    (floor, listing) = (send("ann", "look"), send("ann", "history"))
    expect send("ann", "restore 1") == "Refused: the floor has that shape already.\n"
    expect send("ann", "restore 2") == "This floor has no step 2. Try: history\n"
    set_disk_fault(:full)
    expect send("ann", "restore 0")
      == "That restore couldn't be saved, so nothing changed. Try again later.\n"
    expect send("ann", "look") == floor and send("ann", "history") == listing
    expect receive("bob") == ""
    set_disk_fault(:ok)
    scenarios.wait(1s)  // The store first has to set its reserve of disk space aside again.
    expect send("ann", "restore 0").starts_with("You restored step 0.")
    expect send("ann", "history") == "Step 2: ann restored step 0.\n{listing}"
  })
}

test "a restore whose save may have failed says so" {
  with_players("ann", () => {
    _ = send("ann", "push q9")
    set_disk_fault(:error)
    expect send("ann", "restore 0")
      == "That restore may or may not have been saved. Look before you try again.\n"
  })
}

test "a push is turned away if a restore has just taken its square out of view" {
  with_players("ann bob", () => {
    _ = send("bob", "watch off")
    for row in "6 5 4 3 2 1 99 98".words() {
      for column in "k l m n o p".words() {
        expect send("ann", "push {column}{row}").starts_with("You pushed out")
      }
    }

    _ = receive("bob")
    set_disk_fault(:slow(2s))
    _ = write_bytes("ann", "restore 0\n", 100ms)
    expect send("bob", "push k97").contains("No square in view has that label.")
  })
}

test "help lists the commands for histories" {
  with_players("ann", () => {
    expect send("ann", "help")
      .contains(each("\nhistory [N] ", "\nshow N ", "\nrestore N ", "\nlizard N "))
  })
}

// The steps that a player heard of, oldest first, as in "ann restored step 0".
fn deeds_heard(player: Str, heard: Str) -> List<Text> {
  heard.lines().filter_map(line => deed_in(line.replace("You ", "{player} ").trim_prefix("* ")))
}

// The same for those in room 1's history, which has to fit on one page.
fn deeds_listed(player: Str) -> List<Text> {
  listing = ask(player, "history")
  deeds = listing.lines().filter_map(line => deed_in(try line.cut_text(": ").1)).reversed()
  expect listed_steps(listing) == List.filled_by(deeds.size + 1, back => deeds.size - back)
  expect ask(player, "show {deeds.size}").ends_with(picture_in(ask(player, "look")))
  deeds
}

fn deed_in(line: Str) -> Text? {
  if not [" pushed out ", " restored step ", " mirrored "].any(verb => line.contains(verb)) {
    return none
  }

  line.cut(',').0.trim_suffix(".")
}

const rival_lines = [
  "push q9", "push k9", "push q7", "restore 0", "restore 1", "restore 2", "history", "mirror",
]

type Rival { player: PlayerNumber, line: u8, pause_ms: u8 }

test "whatever players do while steps are being saved, all hear them as the history lists them" (
  rivals: [Rival; 16],
) {
  with_players("player0 player1 player2", () => {
    set_disk_fault(:slow(200ms))
    var heard = List.filled(3, Text(""))
    for Rival { player, line, pause_ms } in rivals {
      typed = rival_lines[line % rival_lines.size]
      reply = write_bytes("player{player}", "{typed}\n", Duration.from_ms(1 + Int(pause_ms)))
      heard[player].add(reply.bytes().utf8_lossy())
    }

    scenarios.wait(10s)
    for player in 0..3 { heard[player].add(receive("player{player}")) }
    power_loss()
    start([])
    join("reader")
    listed = deeds_listed("reader")
    for player in 0..3 {
      news = heard[player].lines().filter(line => not line.starts_with("Step ")).join("\n")
      expect deeds_heard("player{player}", news) == listed
    }
  })
}

test "when two restore the same step as a third pushes, all hear what the history lists" {
  players = ["ann", "bob", "cy"]
  with_players(players.join(" "), () => {
    _ = send("ann", "push q9")
    for player in players { _ = receive(player) }
    heard = simulate(
      only: [],
      () => tasks.map_index(3, i => send(players[i], ["restore 0", "restore 0", "push q7"][i])),
    )
    stories = List.filled_by(3, i => deeds_heard(players[i], heard[i] + receive(players[i])))
    listed = deeds_listed("ann")
    for story in stories { expect story == listed[1..] }

    // The second restore is accepted only if the push came between the two.
    kinds = listed.map(deed => if deed.contains("restored") { "restore" } else { "push" }).join(" ")
    expect ["push push restore", "push restore push", "push restore push restore"].has(kinds)
  })
}

test "whatever fails, a restore is one step or none, and is kept if it was confirmed" {
  with_players("ann", () => {
    square = send("ann", "look")
    toe = picture_in(send("ann", "push q9"))
    reply = simulate(() => send("ann", "restore 0"))

    // If the connection was reset, a slow save could otherwise land between the reads.
    scenarios.wait(10s)
    join("reader")
    listed = deeds_listed("reader")
    if ask("reader", "look") == square {
      expect listed == ["ann pushed out q9", "ann restored step 0"]
      expect not reply.contains("nothing changed")
    } else {
      expect listed == ["ann pushed out q9"]
      expect not reply.contains("You restored")
    }

    expect ask("reader", "show 1") == "Room 1 at step 1.\n{toe}"
  })
}

// ## Mirroring

test "a mirror is heard in its room, redrawn for watchers, and undone by another" {
  with_players("ann bob cy dee", () => {
    _ = send("cy", "watch off")
    elsewhere = send("dee", "go 2")
    _ = ask("ann", "push j8")
    left_toe = ask("ann", "look")
    for label in ["p8", "q8"] { _ = ask("ann", "push {label}") }
    right_toe = ask("ann", "look")
    for player in ["bob", "cy"] { _ = receive(player) }

    expect send("bob", "mirror") == "You mirrored the tile.\n{left_toe}"
    expect receive("ann") == "* bob mirrored the tile.\n{left_toe}"
    expect receive("cy") == "* bob mirrored the tile.\n"
    expect send("dee", "look") == elsewhere
    expect send("ann", "mirror") == "You mirrored the tile.\n{right_toe}"
    expect send("ann", "history")
      .starts_with("Step 5: ann mirrored the tile.\nStep 4: bob mirrored the tile.\n")
    expect send("ann", "help").contains("\nmirror ")
  })
}

test "a mirror that's refused or can't be saved is no step, and nobody hears of it" {
  with_players("ann bob", () => {
    expect send("ann", "mirror") == "Refused: the floor has that shape already.\n"
    expect send("ann", "history") == first_step and receive("bob") == ""
    _ = send("ann", "push q9")
    _ = receive("bob")
    (floor, listing) = (send("ann", "look"), send("ann", "history"))
    set_disk_fault(:full)
    expect send("ann", "mirror")
      == "That mirror couldn't be saved, so nothing changed. Try again later.\n"
    expect send("ann", "look") == floor and send("ann", "history") == listing
    expect receive("bob") == ""
    set_disk_fault(:ok)
    scenarios.wait(1s)  // The store first has to set its reserve of disk space aside again.
    expect send("ann", "mirror").starts_with("You mirrored the tile.")
    expect send("ann", "history") == "Step 2: ann mirrored the tile.\n{listing}"
  })
}

test "a mirror whose save may have failed says so" {
  with_players("ann", () => {
    _ = send("ann", "push q9")
    set_disk_fault(:error)
    expect send("ann", "mirror")
      == "That mirror may or may not have been saved. Look before you try again.\n"
  })
}

test "a mirrored floor of quarter turns takes the opposite pushes, and so does its child" {
  with_players("ann", () => {
    _ = send("ann", "go 3")
    for label in "o6 o5 o4 m6 m5 m4".words() { _ = send("ann", "push {label}") }
    expect send("ann", "mirror").starts_with("""
      You mirrored the tile.
      Room 3, Cobalt Anole: a founding hall, repeated by reversed quarter turns.
      """)
    floor = send("ann", "look")
    power_loss()
    start([])
    join("bob")
    expect send("bob", "go 3") == floor

    // Before the mirror, j8 would have woken it.
    woken = send("bob", "push q8")
    expect woken.starts_with("You pushed out q8, and every copy gave up its o7.\n")
    expect woken.ends_with("Follow it: go 4\n")
    _ = send("bob", "restore 6")
    expect send("bob", "push j8").starts_with("You pushed out j8, and every copy gave up its l7.\n")
    expect send("bob", "lizard 4").ends_with(picture_in(woken))
    expect send("bob", "go 4").contains("child of room 3, repeated by reversed quarter turns.\n")
    expect send("bob", "tree").count("(quarter turns)") == 1
  })
}

test "when two mirror as a third pushes, none is lost, and all hear what the history lists" {
  players = ["ann", "bob", "cy"]
  with_players(players.join(" "), () => {
    _ = send("ann", "push q9")
    for player in players { _ = receive(player) }
    heard = simulate(
      only: [],
      () => tasks.map_index(3, i => send(players[i], ["mirror", "mirror", "push q7"][i])),
    )
    stories = List.filled_by(3, i => deeds_heard(players[i], heard[i] + receive(players[i])))
    listed = deeds_listed("ann")
    for story in stories { expect story == listed[1..] }
    expect listed.size == 4

    // Cy's toe ends up on the left only if it came between the two mirrors.
    is_between = listed[2] == "cy pushed out q7"
    expect tile_in(ask("ann", "look"))
      == if is_between { square_with("q9 j7", "k9 p7") } else { square_with("q9 q7", "k9 k7") }
  })
}

test "a push is turned away if a mirror has just taken its square out of view" {
  with_players("ann bob", () => {
    _ = send("bob", "watch off")
    for column in "q r s t u v w x y".words() {
      for row in 7..=12 {
        expect send("ann", "push {column}{row}").starts_with("You pushed out")
      }
    }

    _ = receive("bob")
    set_disk_fault(:slow(2s))
    _ = write_bytes("ann", "mirror\n", 100ms)
    expect send("bob", "push z7").contains("No square in view has that label.")
    expect ask("bob", "push a7").starts_with("You pushed out a7, and every copy gave up its g7.")
  })
}

test "whatever fails, a mirror is one step or none, and is kept if it was confirmed" {
  with_players("ann", () => {
    toe = picture_in(send("ann", "push q9"))
    reply = simulate(() => send("ann", "mirror"))

    // If the connection was reset, a slow save could otherwise land between the reads.
    scenarios.wait(10s)
    join("reader")
    (listed, floor) = (deeds_listed("reader"), ask("reader", "look"))
    if picture_in(floor) == toe {
      expect listed == ["ann pushed out q9"]
      expect not reply.contains("You mirrored")
    } else {
      expect tile_in(floor) == square_with("j9", "p9")
      expect listed == ["ann pushed out q9", "ann mirrored the tile"]
      expect not reply.contains("nothing changed")
    }

    expect ask("reader", "show 1") == "Room 1 at step 1.\n{toe}"
  })
}

// ## A floor's whole story

const unformed = "\nBody: 22 squares (needs 12). Limbs @@: 4 (needs 5).\n"
const resting = "\nThis floor's lizard has left. To wake another, unmake it and form a new one.\n"
const first_step = "Step 0: the floor's history begins.\n"

// The reply alone, without any news from before it.
pub fn ask(player: Str, line: Str) -> Text {
  _ = receive(player)
  send(player, line)
}

// These are the cases that the owner gave for histories, for mirrors, and for restores and
// variants.
test "a lizard is woken, spoiled, restored, still seen a thousand steps later, and mirrored" {
  set_time_limit(120s)
  with_players("ann bob", () => {
    square = picture_in(ask("ann", "look"))
    woken = picture_in(ask("ann", nearly_form_lizard("ann")))
    expect ask("ann", "push a1").starts_with("Refused")
    listing = ask("ann", "history")
    lines = listing.lines()
    expect lines.size == 10 and listing.ends_with(first_step)
    expect lines[0] == "Step 9: ann pushed out o5, giving up o11, and woke the lizard of room 4."
    expect lines[8] == "Step 1: ann pushed out q8, giving up k8."
    colony = ask("ann", "go 4")
    expect ask("ann", "history") == first_step
    _ = ask("ann", "go 1")

    // Bob spoils it.
    _ = ask("bob", "push o11")
    expect ask("bob", "history").starts_with("Step 10: bob pushed out o11, giving up o5.\n")
    expect ask("bob", "show 9") == "Room 1 at step 9.\n{woken}"
    expect ask("bob", "look").ends_with(unformed)
    _ = ask("bob", "go 2")
    first_lizard = "The lizard of room 4 was woken by ann in room 1, at step 9.\n{woken}"
    expect ask("bob", "lizard 4") == first_lizard

    // He puts it back.
    _ = ask("bob", "go 1")
    _ = receive("ann")
    reply = ask("bob", "restore 9")
    expect reply.starts_with("You restored step 9.\nRoom 1") and reply.ends_with(resting)
    expect receive("ann").starts_with("* bob restored step 9.\n")
    expect ask("bob", "restore 9") == "Refused: the floor has that shape already.\n"
    expect ask("bob", "history").starts_with("Step 11: bob restored step 9.\n")

    // A new shape on a resting floor doesn't wake when it's restored.
    expect ask("ann", "push t8").ends_with(resting)
    _ = ask("ann", "restore 0")
    expect ask("ann", "restore 12").ends_with(resting)
    expect listed_steps(ask("ann", "history"))[0] == 14
    expect ask("ann", "rooms").ends_with("\n4 rooms are paved.\n")

    // A push after a restore wakes one as usual.
    expect ask("ann", "restore 8").ends_with(unformed)
    _ = ask("ann", "push q5")
    expect ask("ann", "history")
      .starts_with("Step 16: ann pushed out q5, giving up k11, and woke the lizard of room 5.\n")
    expect ask("bob", "go 4") == colony

    questions = ["history", "show 12", "lizard 4", "lizard 5"]
    answers = questions.map(question => ask("ann", question))
    scenarios.kill()
    start([])
    scenarios.close("ann")
    join("ann")
    expect questions.map(question => ask("ann", question)) == answers

    for line in ["show 17", "restore 17"] {
      expect ask("ann", line) == "This floor has no step 17. Try: history\n"
    }

    expect ask("ann", "history 99") == answers[0]
    for line in ["restore", "show -1", "history x"] {
      expect ask("ann", line) == "I didn't follow that. Try: help\n"
    }

    expect ask("ann", "lizard 3") == "Room 3 is a founding hall, so no lizard paved it.\n"
    expect ask("ann", "lizard 6") == "Room 6 is still empty. Try: rooms\n"

    // A thousand steps go by.
    for _ in 0..500 {
      for step in [0, 9] {
        expect send("ann", "restore {step}").starts_with("You restored")
      }
    }

    newest = ask("ann", "history")
    expect listed_steps(newest) == List.filled_by(20, back => 1_016 - back)
    expect newest.ends_with("\nOlder: history 996\n")
    oldest = ask("ann", "history 18")
    expect listed_steps(oldest) == [18, 17, 16, 9, 0] and oldest.ends_with(first_step)
    for line in ["show 15", "restore 15"] {
      expect ask("ann", line) == "Step 15 is forgotten. Try: history\n"
    }

    expect ask("ann", "lizard 4") == first_lizard
    expect ask("ann", "restore 17").starts_with("You restored step 17.\n")
    expect ask("ann", "show 17") == "Step 17 is forgotten. Try: history\n"
    expect ask("ann", "show 1017") == "Room 1 at step 1017.\n{square}"

    scenarios.close("bob")
    join("bob")
    play_mirror_cases()

    scenarios.close("bob")
    join("bob")
    play_reversal_cases()
  })
}

// Ann and bob are in room 1, which is the plain square at step 1017, and five rooms are paved.
fn play_mirror_cases() {
  expect ask("ann", "mirror") == "Refused: the floor has that shape already.\n"
  expect ask("ann", "history").starts_with("Step 1017: ")
  for line in ["mirror 2", "mirror left"] {
    expect ask("ann", line) == "I didn't follow that. Try: help\n"
  }

  // A toe changes sides.
  _ = ask("ann", "push q8")
  _ = receive("bob")
  (reply, floor) = (ask("ann", "mirror"), ask("ann", "look"))
  expect reply == "You mirrored the tile.\n{floor}" and tile_in(floor) == square_with("j8", "p8")
  expect receive("bob") == "* ann mirrored the tile.\n{floor}"
  expect ask("ann", "history").starts_with("Step 1019: ann mirrored the tile.\n")
  expect tile_in(ask("ann", "show 1018")) == square_with("q8", "k8")
  expect ask("ann", "push i8").starts_with("You pushed out i8, and every copy gave up its o8.\n")

  // A resting lizard is mirrored, and then mirrored back.
  first_lizard = ask("bob", "lizard 4")
  _ = ask("bob", "restore 9")
  image = ask("bob", "mirror")
  expect listed_steps(ask("bob", "history"))[0] == 1_022 and image.ends_with(resting)
  expect tile_in(image)
    == square_with("h8 i8 j8 h10 i10 j10 k6 k5 l5", "n8 o8 p8 n10 o10 p10 k12 k11 l11")
  expect ask("bob", "rooms").ends_with("\n5 rooms are paved.\n")
  expect ask("bob", "lizard 4") == first_lizard
  expect picture_in(ask("bob", "mirror")) == picture_in(ask("bob", "show 9"))
  expect ask("bob", "history").starts_with("Step 1023: bob mirrored the tile.\n")

  // A push after a mirror wakes one as usual. Step 8 is long forgotten, so Ann gets its shape by
  // undoing step 9's push.
  expect ask("ann", "restore 8") == "Step 8 is forgotten. Try: history\n"
  expect tile_in(ask("ann", "push o11"))
    == square_with("q8 r8 s8 q10 r10 s10 p6 p5", "k8 l8 m8 k10 l10 m10 p12 p11")
  expect ask("ann", "mirror").ends_with(unformed)
  expect ask("ann", "push l5").ends_with("Follow it: go 6\n")
  expect ask("ann", "history")
    .starts_with("Step 1026: ann pushed out l5, giving up l11, and woke the lizard of room 6.\n")

  // Bob mirrors a floor of half turns.
  _ = ask("bob", "go 2")
  _ = receive("ann")
  _ = ask("bob", "push q8")
  expect tile_in(ask("bob", "mirror")) == square_with("j8", "k11")
  expect ask("bob", "history").starts_with("Step 2: bob mirrored the tile.\n")
  expect receive("ann") == ""

  questions = ["history", "show 1022"]
  answers = questions.map(question => ask("ann", question))
  scenarios.kill()
  start([])
  scenarios.close("ann")
  join("ann")
  expect questions.map(question => ask("ann", question)) == answers
  expect tile_in(ask("ann", "restore 1019")) == square_with("j8", "p8")
  expect ask("ann", "history").starts_with("Step 1027: ann restored step 1019.\n")
}

// Makes each push, and returns the newest line of the floor's history.
fn push_each(player: Str, labels: Str) -> Text {
  for label in labels.words() {
    expect ask(player, "push {label}").starts_with("You pushed out {label}, ")
  }

  ask(player, "history").cut('\n').0
}

// Ann and bob are in room 1. Six rooms are paved, and room 3 is at step 0.
fn play_reversal_cases() {
  usual = "Room 3, Cobalt Anole: a founding hall, repeated by quarter turns.\n"
  reversed = "Room 3, Cobalt Anole: a founding hall, repeated by reversed quarter turns.\n"
  same_shape = "Refused: the floor has that shape already.\n"

  // A mirror reverses the turns, and the listings say so.
  expect ask("ann", "go 3").starts_with(usual)
  _ = ask("ann", "push q8")
  expect ask("ann", "mirror").starts_with("You mirrored the tile.\n{reversed}")
  expect ask("ann", "rooms")
    .contains("\nRoom 2, Jade Skink: a founding hall, repeated by half turns.\n{reversed}")
  expect ask("ann", "tree 3") == "3, Cobalt Anole (reversed quarter turns)  <- you are here\n"

  // A restore turns them back, though the squares are the same.
  expect push_each("ann", "o12").starts_with("Step 3: ")
  floor = ask("ann", "look")
  expect floor.starts_with(reversed) and tile_in(floor) == square_with("", "")
  for line in ["mirror", "restore 3"] { expect ask("ann", line) == same_shape }
  expect ask("ann", "restore 0").starts_with("You restored step 0.\n{usual}")
  expect ask("ann", "history").starts_with("Step 4: ann restored step 0.\n")
  expect ask("ann", "restore 0") == same_shape
  expect ask("ann", "push q8").starts_with("You pushed out q8, and every copy gave up its l12.\n")

  // A lizard's room keeps the turns that it woke with.
  _ = ask("ann", "restore 0")
  expect ask("ann", "restore 3").starts_with("You restored step 3.\n{reversed}")
  expect push_each("ann", "q12 q8") == "Step 9: ann pushed out q8, giving up o7."
  expect push_each("ann", "q10 n6 n5 l6 l5")
    == "Step 14: ann pushed out l5, giving up o11, and woke the lizard of room 7."
  _ = ask("ann", "restore 0")
  listing = ask("ann", "rooms")
  expect listing.contains(usual)
  expect listing.contains(
    "\nRoom 7, Indigo Basilisk: child of room 3, repeated by reversed quarter turns.\n"
  )

  // These two lizards' variants lack just one limb, whichever are drawn.
  _ = ask("bob", "restore 0")
  expect push_each("bob", "o6 m6 k6 m5 k5 n13 m4 k4 k3 n14 j3 j2")
    == "Step 1040: bob pushed out j2, giving up p8, and woke the lizard of room 8."
  _ = ask("bob", "restore 0")
  expect push_each("bob", "j8 j11 j9 l6 m6 q10 q12 q9 n13 q13 r9 n14 r13 m5 n15 l9")
    == "Step 1057: bob pushed out l9, giving up r9, and woke the lizard of room 9."
  for room in [8, 9] {
    caption =
      ask("bob", "go {room}").cut_text("\nBody: ").1 else panic("the variant is well-formed")
    expect caption.cut(' ').0.to_int() is some(body) and body >= 12
    expect caption.ends_with(" Limbs @@: 4 (needs 5).\n")
  }

  rooms = ask("ann", "rooms")
  scenarios.kill()
  start([])
  scenarios.close("ann")
  join("ann")
  expect ask("ann", "rooms") == rooms
  _ = ask("ann", "go 3")
  _ = ask("ann", "restore 3")
  expect ask("ann", "history").starts_with("Step 16: ann restored step 3.\n")
  expect ask("ann", "push q8").starts_with("You pushed out q8, and every copy gave up its o7.\n")
}
