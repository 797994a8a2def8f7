# The Lizard Floor

The Lizard Floor is a shared game for people who love patterns. Each room's floor is paved with copies of one tile, and when anyone reshapes that tile, every copy changes with it. Once the tile has a body and enough limbs, it wakes as a lizard and crawls away to pave another room. The program is a TCP server, which players reach with any line-by-line client.

## Wake your first lizard
Build and start the server. It saves its floors in the `--data` folder, which has to be new for this example.

    stet build
    tmp/main --listen 127.0.0.1:7000 --data data

In another terminal, connect with `nc 127.0.0.1 7000`, and type or paste these lines. The first one is your name.

    ann
    push q8
    push r8
    push s8
    push q10
    push r10
    push s10
    push p6
    push p5
    push o5

Each push redraws the floor. The tile is `##`, its limbs are `@@`, and the rest are its copies. Rows 4 to 13 end up like this:

       a b c d e f g h i j k l m n o p q r s t u v w x y z
     4 ::------------::::::::::::------------::::::::::::-- 4
     5 ----. . ::::::::////--------@@@@::::::::////-------- 5
     6 ------. :::::::::://----------@@:::::::::://-------- 6
     7 . . . . ////////////@@@@@@######////////////. . . .  7
     8 //. . . . . . ////////////######@@@@@@////////////.  8
     9 . . . . ////////////@@@@@@######////////////. . . .  9
    10 //. . . . . . ////////////######@@@@@@////////////.  10
    11 . . ----////////::::########----////////::::. . . .  11
    12 . . . --//////////::##########--//////////::. . . .  12
    13 --------::::::::::::------------::::::::::::-------- 13

The last reply ends with this line. Type `go 4` to follow the lizard, and `quit` to leave.

    * A lizard peels itself off floor 1 and crawls to an empty room! Follow it: go 4

## Playing
Rooms 1, 2 and 3 start out paved with a 6 by 6 square, which is repeated by sliding, half turns and quarter turns. When anyone pushes out a square, every copy gains it and gives up the matching one. A push that would split the tile or enclose a hole is refused, with a picture of the squares at fault.

| Type | To |
|-|-|
| `push q9` | grow the tile into a square beside it. To undo that, push the square that it took |
| `mirror` | turn the tile over, left for right, about the line between columns m and n. To undo that, mirror again |
| `history`, `history 18` | list this floor's steps, from the newest or from step 18 back |
| `show 9`, `restore 9` | see this floor as it was at step 9, or put it back that way for everyone |
| `lizard 4` | see the lizard that paved room 4 as it woke, and who woke it |
| `look`, `go 2` | see this floor, or walk to another |
| `rooms`, `tree`, `tree 1` | browse the floors and their family tree |
| `who`, `say hello` | see who's about, or speak to your room |
| `color on` | draw in a terminal's colors, which is much easier on the eye |
| `watch off` | stop redrawing the floor when others push |
| `help`, `quit` | |

**Waking.** A lizard wakes when a push leaves the tile well-formed, with a thick body of at least 12 squares and at least five narrow limbs, each of three squares or more. Each shape wakes only once, however it's turned or slid. The floor then rests, and wakes no other lizard, until a push unmakes the shape.

**Variants.** The lizard walks to the empty room with the lowest number, and paves it with a random variant of itself, which has at most three squares moved. Whenever one, two or three allowed pushes could leave the lizard a body of at least 12 squares and exactly four limbs, its variant is one limb short in that way, for players to finish. If none could, the variant only differs from the lizard, and is one piece with no holes.

**Steps.** Each push, restore or mirror that's accepted is a numbered step, which is saved with its player's name. A floor keeps its newest 1,000 steps, and keeps for good step 0 and each step that woke a lizard. It forgets the others.

**Restores.** A restore brings back a kept step's squares and the way that its copies turned, and the floor rests exactly if it did then. It's refused if the floor has those squares and turns already. A restore never wakes a lizard, and another restore can undo it.

**Mirrors.** A mirror never wakes a lizard either, and doesn't start or end a rest. A tile that's its own mirror image can't be mirrored. The copies turn over with the tile, so on a floor of quarter turns they go the other way round afterwards, and a push takes a different square. While they go the other way from a new room 3's, the floor's heading, `rooms` and a founding hall's note in `tree` say `reversed quarter turns`.

## What's proved, and what's only tested
These rules are proved:

- **The tile** always has 36 squares, in one piece with no holes, and exactly one copy covers each square of the floor. A push adds its square and takes only the matching one. A push of a new square is refused exactly when it would split the tile or enclose a hole, and the refusal marks just the squares outside the largest piece and those of the holes.
- **A lizard** wakes exactly when a push leaves a well-formed shape that has never woken, the floor isn't resting, and a room is empty. It paves the first empty room, and the same lizard never paves two. Its variant has its pattern and at most three squares moved, and is one limb short whenever three pushes or fewer can make it so. A floor starts and stops resting as described above.
- **Restores and mirrors** give the floor the tile and the rest that are described above, and are refused only as described there. Neither wakes a lizard or changes another room. After a restore, every push takes the square that it would have taken at that step, and a second mirror undoes the first.
- **A floor** changes only by taking its next step, and is always as its newest step shows it. A refusal changes nothing. A step never changes, its number is never reused, and just the steps described above are kept. A floor is never removed and never changes its parent, and its pattern only changes by a mirror or a restore.

The proofs are about squares, and not text. They don't rule out a panic or an endless loop. They start from an empty data folder, so floors that an older server or anything else wrote aren't checked for splits or holes. They assume that the store keeps and finds what it's given. An allowed step may still fail to be saved, and the player is told so. If the store's log is cut short after a crash, the newest steps are lost, and their numbers are used again.

That a restore never brings in a step of a wholly different pattern isn't proved, but is checked on every save. Each save also checks the other rules on a floor's pattern and its place in the family, and that no lizard paves two rooms. Each tile that's loaded is checked to have 36 squares whose copies fit together.

Everything else is only tested. That includes reading a command, finding the player's name and room and the square for a label, and all the words, pictures and listings, such as which steps `history` lists. It includes names, time limits, players who act at once, the order of news and of histories, opening older data and recognizing its lizards, and surviving crashes and a failing disk. It's also only tested that the three patterns are the usual tilings, that a mirror keeps a tile's body size and number of limbs, and that variants are random and differ from their parents.

## Looking after a server
Up to 1,000 players may connect, if the hard limit on open files (`ulimit -Hn`) is at least 1,420. With a limit of 1,024 there's room for only 704. When the limit is too low, the server's log says how many fit, and suggests 2,136, which leaves some to spare.

**The server is for trusted company.** Names have no passwords, anyone may reshape any floor, and a visitor's share isn't limited, so one script could pave every room for good. One visitor can also push a floor's unfinished work out of its history in a second, by making 1,000 steps. Only step 0 and the steps that woke a lizard are safe from that, and the rest can only come back from a backup.

Past steps are kept in files and read only when they're needed, and the store holds up to 350 MB of the disk in reserve. A data folder from before floors had histories opens as it is, but the older server can't open it afterwards, so copy it first. The same goes for one from before mirrors, once a floor has been mirrored.

### Backups
Copy the whole data folder, and only while the server is stopped. For `--data data`:

1. Stop the server with Ctrl-C or `kill`, and wait until it has exited.
2. Copy the folder to a name that doesn't exist yet, and check the copy:

       cp -a data backup-1 && diff -r data backup-1 && echo complete

3. Start the server again. Trust the backup only if step 2 said `complete`. It's safest on another disk.

To go back to a backup, as when the server won't start on a damaged history:

1. Stop the server, if it's running, and wait until it has exited.
2. Move the data folder to a name that doesn't exist yet, and put a copy of the backup in its place. Don't copy over the old folder, or mix the files of the two. If the data folder is gone, leave out the `mv`.

       mv data set-aside-1 && cp -a backup-1 data && diff -r backup-1 data && echo complete

3. If that said `complete`, start the server as usual. Every floor is as it was when the backup was made, and the steps and rooms since then are gone.

**An incomplete copy may open without its newest steps,** and without the rooms that their lizards paved. Players aren't told, so a server that starts is no sign that a copy is whole. That can happen to a copy that was cut short, or was made while the server was running.
