// The cases that the owner gave, which follow one another on a single server. Each test skips to
// where its cases begin, by making the earlier steps without looking at what they show.
import server/scenarios
import ../reading {
  first_step, listed_steps, picture_in, resting, showing, square_with, tile_in, unformed,
}
import ../sketch { pushes_to_lizard }
import ./client {
  ask, join, kill_and_rejoin, nearly_form_lizard, push_each, receive, send, with_players,
}

with scenarios

// Makes a step with each line.
fn make_steps(player: Str, lines: [Str]) {
  for line in lines { expect ask(player, line).starts_with("You ") }
}

// Bob's connection ended with the server that was killed.
fn bring_bob_back() {
  scenarios.close("bob")
  join("bob")
}

// ## Histories

fn make_a_thousand_steps() {
  for _ in 0..500 {
    for step in [0, 9] {
      expect send("ann", "restore {step}").starts_with("You restored")
    }
  }
}

test "a lizard is woken, spoiled, restored, and still seen a thousand steps later" {
  set_time_limit(120s)
  with_players("ann bob", () => {
    square = picture_in(ask("ann", "look"))
    woken = picture_in(ask("ann", nearly_form_lizard("ann")))
    expect ask("ann", "push a1").starts_with("Refused")
    listing = ask("ann", "history")
    lines = listing.lines()
    expect lines.size == 10 and listing.ends_with(first_step)
    expect lines[0] == "Step 9: ann pushed out o5, giving up o11, and woke the lizard of room 4."
    expect lines[8] == "Step 1: ann pushed out q8, giving up k8."
    colony = ask("ann", "go 4")
    expect ask("ann", "history") == first_step
    _ = ask("ann", "go 1")

    // Bob spoils it.
    _ = ask("bob", "push o11")
    expect ask("bob", "history").starts_with("Step 10: bob pushed out o11, giving up o5.\n")
    expect ask("bob", "show 9") == "Room 1 at step 9.\n{woken}"
    expect ask("bob", "look").ends_with(unformed)
    _ = ask("bob", "go 2")
    first_lizard = "The lizard of room 4 was woken by ann in room 1, at step 9.\n{woken}"
    expect ask("bob", "lizard 4") == first_lizard

    // He puts it back.
    _ = ask("bob", "go 1")
    _ = receive("ann")
    reply = ask("bob", "restore 9")
    expect reply.starts_with("You restored step 9.\nRoom 1") and reply.ends_with(resting)
    expect receive("ann").starts_with("* bob restored step 9.\n")
    expect ask("bob", "restore 9") == "Refused: the floor has that shape already.\n"
    expect ask("bob", "history").starts_with("Step 11: bob restored step 9.\n")

    // A new shape on a resting floor doesn't wake when it's restored.
    expect ask("ann", "push t8").ends_with(resting)
    _ = ask("ann", "restore 0")
    expect ask("ann", "restore 12").ends_with(resting)
    expect listed_steps(ask("ann", "history"))[0] == 14
    expect ask("ann", "rooms").ends_with("\n4 rooms are paved.\n")

    // A push after a restore wakes one as usual.
    expect ask("ann", "restore 8").ends_with(unformed)
    _ = ask("ann", "push q5")
    expect ask("ann", "history")
      .starts_with("Step 16: ann pushed out q5, giving up k11, and woke the lizard of room 5.\n")
    expect ask("bob", "go 4") == colony

    questions = ["history", "show 12", "lizard 4", "lizard 5"]
    answers = questions.map(question => ask("ann", question))
    kill_and_rejoin("ann")
    expect questions.map(question => ask("ann", question)) == answers

    for line in ["show 17", "restore 17"] {
      expect ask("ann", line) == "This floor has no step 17. Try: history\n"
    }

    expect ask("ann", "history 99") == answers[0]
    for line in ["restore", "show -1", "history x"] {
      expect ask("ann", line) == "I didn't follow that. Try: help\n"
    }

    expect ask("ann", "lizard 3") == "Room 3 is a founding hall, so no lizard paved it.\n"
    expect ask("ann", "lizard 6") == "Room 6 is still empty. Try: rooms\n"

    make_a_thousand_steps()
    newest = ask("ann", "history")
    expect listed_steps(newest) == List.filled_by(20, back => 1_016 - back)
    expect newest.ends_with("\nOlder: history 996\n")
    oldest = ask("ann", "history 18")
    expect listed_steps(oldest) == [18, 17, 16, 9, 0] and oldest.ends_with(first_step)
    for line in ["show 15", "restore 15"] {
      expect ask("ann", line) == "Step 15 is forgotten. Try: history\n"
    }

    expect ask("ann", "lizard 4") == first_lizard
    expect ask("ann", "restore 17").starts_with("You restored step 17.\n")
    expect ask("ann", "show 17") == "Step 17 is forgotten. Try: history\n"
    expect ask("ann", "show 1017") == "Room 1 at step 1017.\n{square}"
  })
}

// ## Mirrors

// Leaves Ann and Bob in room 1, which is the plain square at step 1017. Five rooms are paved.
fn skip_to_mirrors() {
  _ = push_each("ann", pushes_to_lizard(:slide))
  make_steps("bob", ["push o11", "restore 9"])
  make_steps("ann", ["push t8", "restore 0", "restore 12", "restore 8", "push q5"])
  kill_and_rejoin("ann")
  make_a_thousand_steps()
  make_steps("ann", ["restore 17"])
  bring_bob_back()
}

test "a mirror turns over a toe or a lizard, which a push then wakes, and it outlasts a kill" {
  set_time_limit(120s)
  with_players("ann bob", () => {
    skip_to_mirrors()
    expect ask("ann", "mirror") == "Refused: the floor has that shape already.\n"
    expect ask("ann", "history").starts_with("Step 1017: ")
    for line in ["mirror 2", "mirror left"] {
      expect ask("ann", line) == "I didn't follow that. Try: help\n"
    }

    // A toe changes sides.
    _ = ask("ann", "push q8")
    _ = receive("bob")
    (reply, floor) = (ask("ann", "mirror"), ask("ann", "look"))
    expect reply == "You mirrored the tile.\n{floor}" and tile_in(floor) == square_with("j8", "p8")
    expect receive("bob") == "* ann mirrored the tile.\n{floor}"
    expect ask("ann", "history").starts_with("Step 1019: ann mirrored the tile.\n")
    expect tile_in(ask("ann", "show 1018")) == square_with("q8", "k8")
    expect ask("ann", "push i8").starts_with("You pushed out i8, and every copy gave up its o8.\n")

    // A resting lizard is mirrored, and then mirrored back.
    first_lizard = ask("bob", "lizard 4")
    _ = ask("bob", "restore 9")
    image = ask("bob", "mirror")
    expect listed_steps(ask("bob", "history"))[0] == 1_022 and image.ends_with(resting)
    expect tile_in(image)
      == square_with("h8 i8 j8 h10 i10 j10 k6 k5 l5", "n8 o8 p8 n10 o10 p10 k12 k11 l11")
    expect ask("bob", "rooms").ends_with("\n5 rooms are paved.\n")
    expect ask("bob", "lizard 4") == first_lizard
    expect picture_in(ask("bob", "mirror")) == picture_in(ask("bob", "show 9"))
    expect ask("bob", "history").starts_with("Step 1023: bob mirrored the tile.\n")

    // A push after a mirror wakes one as usual. Step 8 is long forgotten, so Ann gets its shape by
    // undoing step 9's push.
    expect ask("ann", "restore 8") == "Step 8 is forgotten. Try: history\n"
    expect tile_in(ask("ann", "push o11"))
      == square_with("q8 r8 s8 q10 r10 s10 p6 p5", "k8 l8 m8 k10 l10 m10 p12 p11")
    expect ask("ann", "mirror").ends_with(unformed)
    expect ask("ann", "push l5").ends_with("Follow it: go 6\n")
    expect ask("ann", "history")
      .starts_with("Step 1026: ann pushed out l5, giving up l11, and woke the lizard of room 6.\n")

    // Bob mirrors a floor of half turns.
    _ = ask("bob", "go 2")
    _ = receive("ann")
    _ = ask("bob", "push q8")
    expect tile_in(ask("bob", "mirror")) == square_with("j8", "k11")
    expect ask("bob", "history").starts_with("Step 2: bob mirrored the tile.\n")
    expect receive("ann") == ""

    questions = ["history", "show 1022"]
    answers = questions.map(question => ask("ann", question))
    kill_and_rejoin("ann")
    expect questions.map(question => ask("ann", question)) == answers
    expect tile_in(ask("ann", "restore 1019")) == square_with("j8", "p8")
    expect ask("ann", "history").starts_with("Step 1027: ann restored step 1019.\n")
  })
}

// ## Reversed turns and variants

const usual_heading = "Room 3, Cobalt Anole: a founding hall, repeated by quarter turns.\n"

const reversed_heading =
  "Room 3, Cobalt Anole: a founding hall, repeated by reversed quarter turns.\n"

// Leaves Ann and Bob in room 1, at step 1027. Six rooms are paved, and room 3 is at step 0.
fn skip_to_reversals() {
  skip_to_mirrors()
  make_steps("ann", ["push q8", "mirror", "push i8"])
  make_steps("bob", ["restore 9", "mirror", "mirror"])
  make_steps("ann", ["push o11", "mirror", "push l5"])
  _ = ask("bob", "go 2")
  make_steps("bob", ["push q8", "mirror"])
  kill_and_rejoin("ann")
  make_steps("ann", ["restore 1019"])
  bring_bob_back()
}

test "reversed turns are named, restored and inherited, and variants are one limb short" {
  set_time_limit(120s)
  with_players("ann bob", () => {
    skip_to_reversals()
    same_shape = "Refused: the floor has that shape already.\n"

    // A mirror reverses the turns, and the listings say so.
    expect ask("ann", "go 3").starts_with(usual_heading)
    _ = ask("ann", "push q8")
    expect ask("ann", "mirror").starts_with("You mirrored the tile.\n{reversed_heading}")
    expect ask("ann", "rooms").contains(
      "\nRoom 2, Jade Skink: a founding hall, repeated by half turns.\n{reversed_heading}"
    )
    expect ask("ann", "tree 3") == "3, Cobalt Anole (reversed quarter turns)  <- you are here\n"

    // A restore turns them back, though the squares are the same.
    expect push_each("ann", "o12").starts_with("Step 3: ")
    floor = ask("ann", "look")
    expect floor.starts_with(reversed_heading) and tile_in(floor) == square_with("", "")
    for line in ["mirror", "restore 3"] { expect ask("ann", line) == same_shape }
    expect ask("ann", "restore 0").starts_with("You restored step 0.\n{usual_heading}")
    expect ask("ann", "history").starts_with("Step 4: ann restored step 0.\n")
    expect ask("ann", "restore 0") == same_shape
    expect ask("ann", "push q8").starts_with("You pushed out q8, and every copy gave up its l12.\n")

    // A lizard's room keeps the turns that it woke with.
    _ = ask("ann", "restore 0")
    expect ask("ann", "restore 3").starts_with("You restored step 3.\n{reversed_heading}")
    expect push_each("ann", "q12 q8") == "Step 9: ann pushed out q8, giving up o7."
    expect push_each("ann", "q10 n6 n5 l6 l5")
      == "Step 14: ann pushed out l5, giving up o11, and woke the lizard of room 7."
    _ = ask("ann", "restore 0")
    listing = ask("ann", "rooms")
    expect listing.contains(usual_heading)
    expect listing.contains(
      "\nRoom 7, Indigo Basilisk: child of room 3, repeated by reversed quarter turns.\n"
    )

    // These two lizards' variants lack just one limb, whichever are drawn.
    _ = ask("bob", "restore 0")
    expect push_each("bob", "o6 m6 k6 m5 k5 n13 m4 k4 k3 n14 j3 j2")
      == "Step 1040: bob pushed out j2, giving up p8, and woke the lizard of room 8."
    _ = ask("bob", "restore 0")
    expect push_each("bob", "j8 j11 j9 l6 m6 q10 q12 q9 n13 q13 r9 n14 r13 m5 n15 l9")
      == "Step 1057: bob pushed out l9, giving up r9, and woke the lizard of room 9."
    for room in [8, 9] {
      caption =
        ask("bob", "go {room}").cut_text("\nBody: ").1 else panic("the variant is well-formed")
      expect caption.cut(' ').0.to_int() is some(body) and body >= 12
      expect caption.ends_with(" Limbs @@: 4 (needs 5).\n")
    }

    rooms = ask("ann", "rooms")
    kill_and_rejoin("ann")
    expect ask("ann", "rooms") == rooms
    _ = ask("ann", "go 3")
    _ = ask("ann", "restore 3")
    expect ask("ann", "history").starts_with("Step 16: ann restored step 3.\n")
    expect ask("ann", "push q8").starts_with("You pushed out q8, and every copy gave up its o7.\n")
  })
}

// ## Nine rooms

// Leaves Ann in room 3, which is at step 17 with its turns reversed, and Bob in room 1, which is
// resting at step 1057. Nine rooms are paved.
fn skip_to_nine_rooms() {
  skip_to_reversals()
  _ = ask("ann", "go 3")
  make_steps("ann", ["push q8", "mirror", "push o12", "restore 0", "push q8"])
  make_steps("ann", ["restore 0", "restore 3"])
  _ = push_each("ann", "q12 q8 q10 n6 n5 l6 l5")
  make_steps("ann", ["restore 0"])
  for labels in [
    "o6 m6 k6 m5 k5 n13 m4 k4 k3 n14 j3 j2",
    "j8 j11 j9 l6 m6 q10 q12 q9 n13 q13 r9 n14 r13 m5 n15 l9",
  ] {
    make_steps("bob", ["restore 0"])
    _ = push_each("bob", labels)
  }

  kill_and_rejoin("ann")
  _ = ask("ann", "go 3")
  make_steps("ann", ["restore 3", "push q8"])
  bring_bob_back()
}

test "browsing nine rooms shows their families, and a refusal or a typo makes no step" {
  set_time_limit(120s)
  with_players("ann bob", () => {
    skip_to_nine_rooms()
    expect ask("ann", "tree 1 8")
      == "1, Amber Gecko (sliding)\n|- 8, Copper Tegu\n`- 9, Olive Chameleon\n"
    expect ask("ann", "tree 7") == "Ancestors: 3\n7, Indigo Basilisk\n"
    expect ask("ann", "rooms 10") == "9 rooms are paved.\n"
    expect ask("ann", "who") == "Room 1, Amber Gecko: bob\nRoom 3, Cobalt Anole: ann\n"

    refusal = ask("ann", "push r10")
    (words, some(drawn)) = refusal.cut('\n') else panic("a picture follows the words")
    expect words
      == "Refused: trading m8 for r10 would enclose a hole () at m8, and split off !! r10."
    expect showing(drawn, "()") == ["m8"] and showing(drawn, "!!") == ["r10"]
    expect ask("ann", "push Q8") == "Refused: q8 is part of the tile already.\n"
    for line in ["Look", "push q9 q10"] {
      expect ask("ann", line) == "I didn't follow that. Try: help\n"
    }

    expect ask("ann", "history").starts_with("Step 17: ann pushed out q8, giving up o7.\n")
  })
}

test "mirrors and restores are redrawn only for a player who is watching" {
  set_time_limit(120s)
  with_players("ann bob", () => {
    skip_to_nine_rooms()
    _ = ask("bob", "go 3")
    expect ask("bob", "watch off") == "The floor won't be redrawn when others push.\n"
    expect ask("ann", "mirror").starts_with("You mirrored the tile.\n{usual_heading}")
    expect ask("ann", "restore 17").starts_with("You restored step 17.\n{reversed_heading}")
    expect receive("bob") == "* ann mirrored the tile.\n* ann restored step 17.\n"

    _ = ask("bob", "watch on")
    _ = ask("ann", "restore 14")
    expect ask("ann", "history").starts_with("Step 20: ann restored step 14.\n")
    floor = ask("ann", "look")
    expect receive("bob") == "* ann restored step 14.\n{floor}" and floor.ends_with(resting)
  })
}

fn twin_of(room: Int) -> Text {
  "\nThis very lizard woke once before, and went to room {room}. Vary it.\n"
}

test "an old lizard is recognized when it's turned or mirrored, and a new mirror image stirs" {
  set_time_limit(120s)
  with_players("ann bob", () => {
    skip_to_nine_rooms()

    // This is room 4's lizard, turned by a quarter.
    _ = ask("bob", "go 1")
    make_steps("bob", ["restore 0"])
    _ = push_each("bob", "o13 o14 o15 m13 m14 m15 q12 r12")
    expect ask("bob", "push r11").ends_with(twin_of(4))
    expect ask("bob", "history").starts_with("Step 1067: bob pushed out r11, giving up l11.\n")
    expect ask("bob", "mirror").ends_with(twin_of(6))
    expect ask("bob", "rooms").ends_with("\n9 rooms are paved.\n")

    // Step 16 is still kept, because it woke a lizard.
    expect ask("bob", "restore 16").ends_with(resting)
    expect ask("bob", "push k11").ends_with(unformed)
    expect ask("bob", "push q5").ends_with(twin_of(5))
    expect ask("bob", "mirror")
      .ends_with("\nThis lizard is stirring. A push that keeps it well-formed may wake it.\n")
    expect ask("bob", "history").starts_with("Step 1072: bob mirrored the tile.\n")
    expect ask("bob", "rooms").ends_with("\n9 rooms are paved.\n")
  })
}
