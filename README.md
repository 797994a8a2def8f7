# The Lizard Floor

A shared tiling in which reshaping one lizard reshapes them all, and well-formed ones crawl away to colonize other floors. It's a TCP server, which players reach with any line-by-line client.

    stet build
    tmp/main --listen 127.0.0.1:7000 --data data

The floors are saved in the `--data` folder. To play, run `nc 127.0.0.1 7000` and give a name.

Up to 1,000 players may connect, if the hard limit on open files (`ulimit -Hn`) is at least 1,420. With a limit of 1,024 there's room for only 704. When the limit is too low, the server's log says how many fit, and suggests 2,136, which leaves some to spare.

**The server is for trusted company.** Names have no passwords, anyone may reshape any floor, and a visitor's share isn't limited, so one script could pave every room for good. One visitor can also push a floor's unfinished work out of its history in a second, by making 1,000 steps. Only step 0 and the steps that woke a lizard are safe from that, and the rest can only come back from a backup.

Past steps are kept in files and read only when they're needed, and the store holds up to 350 MB of the disk in reserve. A data folder from before floors had histories opens as it is, but the older server can't open it afterwards, so copy it first. The same goes for one from before mirrors, once a floor has been mirrored.

## Backups
Copy the whole data folder, and only while the server is stopped. For `--data data`:

1. Stop the server with Ctrl-C or `kill`, and wait until it has exited.
2. Copy the folder to a name that doesn't exist yet, and check the copy:

       cp -a data backup-1 && diff -r data backup-1 && echo complete

3. Start the server again. Trust the backup only if step 2 said `complete`. It's safest on another disk.

To go back to a backup, as when the server won't start on a damaged history:

1. Stop the server, if it's running, and wait until it has exited.
2. Move the data folder to a name that doesn't exist yet, and put a copy of the backup in its place. Don't copy over the old folder, or mix the files of the two. If the data folder is gone, leave out the `mv`.

       mv data set-aside-1 && cp -a backup-1 data && diff -r backup-1 data && echo complete

3. If that said `complete`, start the server as usual. Every floor is as it was when the backup was made, and the steps and rooms since then are gone.

**An incomplete copy may open without its newest steps,** and without the rooms that their lizards paved. Players aren't told, so a server that starts is no sign that a copy is whole. That can happen to a copy that was cut short, or was made while the server was running.

## Playing
Rooms 1, 2 and 3 start out paved with a 6 by 6 square, which is repeated by sliding, half turns and quarter turns. When anyone pushes out a square, every copy gains it and gives up the matching one. A push that would split the tile or enclose a hole is refused, with a picture of the squares at fault.

| Type | To |
|-|-|
| `push q9` | grow the tile into a square beside it. To undo that, push the square that it took |
| `mirror` | turn the tile over, left for right, about the line between columns m and n. To undo that, mirror again |
| `history`, `history 18` | list this floor's steps, from the newest or from step 18 back |
| `show 9`, `restore 9` | see this floor as it was at step 9, or put it back that way for everyone |
| `lizard 4` | see the lizard that paved room 4 as it woke, and who woke it |
| `look`, `go 2` | see this floor, or walk to another |
| `rooms`, `tree`, `tree 1` | browse the floors and their family tree |
| `who`, `say hello` | see who's about, or speak to your room |
| `color on` | draw in a terminal's colors, which is much easier on the eye |
| `watch off` | stop redrawing the floor when others push |
| `help`, `quit` | |

A lizard wakes when the tile has a thick body of at least 12 squares and at least five narrow limbs, each of three squares or more. It walks to an empty room, and paves it with a variant of itself for players to finish. Each shape wakes only once.

A variant is random, and has at most three squares moved. Whenever one, two or three allowed pushes could leave the lizard a body of at least 12 squares and exactly four limbs, its variant has those. If none could, the variant only differs from the lizard, and is one piece with no holes.

Each push, restore or mirror is a numbered step, which is saved with its player's name. A floor keeps its newest 1,000 steps, and keeps for good step 0 and each step that woke a lizard. A restore never wakes one, and another restore can undo it.

A mirror never wakes one either. It turns the copies over with the tile, so on a floor of quarter turns they go the other way round afterwards, and a push takes a different square. While they go the other way from a new room 3's, the floor's heading, `rooms` and a founding hall's note in `tree` say `reversed quarter turns`. A restore brings back the way that they went at its step. A tile that's its own mirror image can't be mirrored.

To wake your first, push each of `q8 r8 s8 q10 r10 s10 p6 p5 o5` in turn in a new room 1, and then `go 4`. The tile is `##`, its limbs are `@@`, and the rest are its copies:

       a b c d e f g h i j k l m n o p q r s t u v w x y z
     4 ::------------::::::::::::------------::::::::::::-- 4
     5 ----. . ::::::::////--------@@@@::::::::////-------- 5
     6 ------. :::::::::://----------@@:::::::::://-------- 6
     7 . . . . ////////////@@@@@@######////////////. . . .  7
     8 //. . . . . . ////////////######@@@@@@////////////.  8
     9 . . . . ////////////@@@@@@######////////////. . . .  9
    10 //. . . . . . ////////////######@@@@@@////////////.  10
    11 . . ----////////::::########----////////::::. . . .  11
    12 . . . --//////////::##########--//////////::. . . .  12
    13 --------::::::::::::------------::::::::::::-------- 13

## What's proved
**The tile**
- Each square of the floor is covered by exactly one copy of the tile. That holds in all three patterns, whichever way the quarter turns go.
- A tile always has 36 different squares. A push adds its square, takes only the matching one, and reports those two.
- Every saved tile is one piece with no holes, in every room and at every step.
- A push of a new square is refused exactly when it would split the tile or enclose a hole. The refusal names the square that would have been taken. It marks just the squares outside the largest piece, and those of the holes.

**Lizards**
- A shape is a lizard exactly when it has a body of at least 12 squares and at least five limbs, as NOTES.md defines them. The body is the largest thick piece. Each limb counts once, and needn't touch the body.
- Two lizards count as the same exactly when one can be turned and slid onto the other. The same lizard never paves two rooms.
- A push wakes a lizard exactly when it leaves one that has never woken, the floor isn't resting, and a room is empty.
- A floor rests once its lizard has woken. A push ends that rest only if it leaves too small a body or too few limbs.
- The lizard paves the first empty room, with a variant that has the same pattern and at most three squares moved. Apart from that, a push changes no other room.
- A variant has a body of at least 12 squares and exactly four limbs, whenever one, two or three allowed pushes could leave its lizard so.

**Restores and mirrors**
- Any kept step can be restored, unless the floor has both its squares and its way of turning already. The floor gets that step's squares and copies, and rests exactly if it did then.
- After a restore of a kept step, even one that's refused because the floor has that shape already, every push takes the square that it would have taken at that step.
- A mirror is refused exactly when it would leave the same squares. Otherwise the tile and every copy are turned over, left for right, and the floor rests exactly if it did before.
- A second mirror straight after the first isn't refused, and gives back the same tile and copies.
- Neither a restore nor a mirror wakes a lizard, or changes another room.

**Histories and the family tree**
- An accepted push, restore or mirror is its floor's next step, saved with a player's name. A refused one changes nothing.
- A floor never changes without taking a step, and is always as its newest step shows it.
- A step never changes, and its number is never reused.
- A floor keeps step 0, its newest 1,000 steps and each one that woke a lizard, and no others. Looking one up by its number finds it exactly when it's kept.
- A lizard's room records the step that woke it, unless that was before floors had histories.
- A floor is never removed, and never changes its parent. It keeps its pattern exactly, except that a mirror reverses its quarter turns, and a restore brings back its step's.
- After the first three, rooms are paved one at a time, each from an older floor whose tile is a lizard at that moment.

## Where the proofs stop
- They're about squares, and not text. Reading a command, finding the player's name and room and the square for a label, choosing the steps that `history` lists, and putting the answer into words and pictures are only tested.
- They don't rule out a panic or an endless loop.
- They assume that the store keeps and finds what it's given. A push, a restore or a mirror that's allowed may still fail to be saved, and the player is told so. If the store's log is cut short after a crash, the newest steps are lost, and their numbers are used again.
- They start from an empty data folder. Floors that an older server or anything else wrote there aren't checked for splits or holes.
- That the three patterns are the usual tilings by sliding, half turns and quarter turns is only tested.

## What's also checked as it runs
- Every save checks that no floor is removed or changes its parent, that a new floor descends from an older one, and that no lizard has paved two rooms.
- Every save checks that each floor keeps its pattern. Its quarter turns may only be reversed by a new step that's a mirror and has the mirrored tile, or is a restore and has that step's tile.
- Every restore checks that its step has the floor's pattern, whichever way its quarter turns go. The proof that a floor keeps its pattern relies on this check.
- Every tile that's loaded is checked to have 36 squares whose copies fit together.

## What's only tested
Everything else: the pictures and their labels, what players are told, the listings, names, news and its order, the time limits, players who act at once, that a history is in the order that players heard it, that older data opens, and that confirmed pushes, restores and mirrors survive crashes and a failing disk. So is that a mirror keeps a tile's body size and number of limbs, that variants are random and differ from their parents, and that a lizard which an older server saved is still recognized.
