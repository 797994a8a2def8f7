# The Lizard Floor

A shared tiling in which reshaping one lizard reshapes them all, and well-formed ones crawl away to colonize other floors. It's a TCP server, which players reach with any line-by-line client.

    stet build
    tmp/main --listen 127.0.0.1:7000 --data data

The floors are saved in the `--data` folder. To play, run `nc 127.0.0.1 7000` and give a name.

**The server is for trusted company.** Names have no passwords, anyone may reshape any floor, and a visitor's share isn't limited, so one script could pave every room for good.

Past steps are kept in files and read only when they're needed, and the store holds up to 350 MB of the disk in reserve. A data folder from before floors had histories opens as it is, but the older server can't open it afterwards, so copy it first. The same goes for one from before mirrors, once a floor has been mirrored.

## Playing
Rooms 1, 2 and 3 start out paved with a 6 by 6 square, which is repeated by sliding, half turns and quarter turns. When anyone pushes out a square, every copy gains it and gives up the matching one. A push that would split the tile or enclose a hole is refused, with a picture of the squares at fault.

| Type | To |
|-|-|
| `push q9` | grow the tile into a square beside it. To undo that, push the square that it took |
| `mirror` | turn the tile over, left for right, about the line between columns m and n. To undo that, mirror again |
| `history`, `history 18` | list this floor's steps, from the newest or from step 18 back |
| `show 9`, `restore 9` | see this floor as it was at step 9, or put it back that way for everyone |
| `lizard 4` | see the lizard that paved room 4 as it woke, and who woke it |
| `look`, `go 2` | see this floor, or walk to another |
| `rooms`, `tree`, `tree 1` | browse the floors and their family tree |
| `who`, `say hello` | see who's about, or speak to your room |
| `color on` | draw in a terminal's colors, which is much easier on the eye |
| `watch off` | stop redrawing the floor when others push |
| `help`, `quit` | |

A lizard wakes when the tile has a thick body of at least 12 squares and at least five narrow limbs, each of three squares or more. It walks to an empty room, and paves it with a variant of itself for players to finish. Each shape wakes only once.

Each push, restore or mirror is a numbered step, which is saved with its player's name. A floor keeps its newest 1,000 steps, and keeps for good step 0 and each step that woke a lizard. A restore never wakes one, and another restore can undo it.

A mirror never wakes one either. It turns the copies over with the tile, so on a floor of quarter turns they go the other way round afterwards. A tile that's its own mirror image can't be mirrored.

To wake your first, push each of `q8 r8 s8 q10 r10 s10 p6 p5 o5` in turn in a new room 1, and then `go 4`. The tile is `##`, its limbs are `@@`, and the rest are its copies:

       a b c d e f g h i j k l m n o p q r s t u v w x y z
     4 ::------------::::::::::::------------::::::::::::-- 4
     5 ----. . ::::::::////--------@@@@::::::::////-------- 5
     6 ------. :::::::::://----------@@:::::::::://-------- 6
     7 . . . . ////////////@@@@@@######////////////. . . .  7
     8 //. . . . . . ////////////######@@@@@@////////////.  8
     9 . . . . ////////////@@@@@@######////////////. . . .  9
    10 //. . . . . . ////////////######@@@@@@////////////.  10
    11 . . ----////////::::########----////////::::. . . .  11
    12 . . . --//////////::##########--//////////::. . . .  12
    13 --------::::::::::::------------::::::::::::-------- 13

## What's proved
- In all three patterns, and whichever way the quarter turns go, each square of the floor is covered by exactly one copy of the tile.
- A tile always has 36 different squares. A push adds its square, takes only the matching one, and reports those two.
- Every saved floor is one piece with no holes, whether it's a founding hall, a variant, the result of a push, a restore or a mirror, or a past step.
- In any room, a push of a new square is refused exactly when it would split the tile or enclose a hole, and then nothing changes. The refusal names the square that would have been taken. It marks as cut off just the squares outside the largest piece, and as enclosed just the squares of all the holes.
- A shape passes for a lizard exactly when it has a body of at least 12 squares and at least five limbs, as NOTES.md defines them. A limb needn't touch the body. The body that's found is the largest, and each limb is found once.
- Two lizards count as the same exactly when one can be turned and slid onto the other.
- A push wakes a lizard exactly when the shape is well-formed and has never woken, the floor isn't resting, and a room is empty. The floor then rests, and a push ends that only by unmaking the shape.
- The lizard paves the first empty room, with a variant that has the same pattern and at most three squares moved. No other room changes.
- An accepted push, restore or mirror is its floor's next step, with the name that it was given, and a refused one changes nothing. A floor never changes without taking a step, and its newest step is the floor itself.
- Any kept step can be restored, unless the floor has just those squares already. The floor gets that step's squares and copies, and rests exactly if it did then. No other room is paved or changed.
- A mirror is refused exactly when it would leave the same squares. Otherwise each square moves to the opposite column of its row, every copy moves likewise, and the floor rests exactly if it did before. No lizard wakes, and no other room changes. A second mirror isn't refused, and gives back the same tile and copies.
- No saved change alters a step or reuses its number. A floor always has step 0, its newest 1,000 steps and each one that woke a lizard, and no others. Looking one up by its number finds it exactly when it's kept.
- Each new lizard's room names the step that woke it, and that step is there for good.
- No saved change removes a floor, alters its parent, or alters its pattern except to reverse its quarter turns. After the founding halls, a change paves at most one room, which descends from an older floor that's well-formed. No two floors come from the same outline. Any command that's added later has to prove these too, and the rules above on which steps are kept and that they never change.

## Where the proofs stop
- They're about squares, and not text. Reading a command, finding the player's name and room and the square for a label, choosing the steps that `history` lists, and putting the answer into words and pictures are only tested.
- They cover the calls that return, so they don't rule out a panic or an endless loop.
- They take the store's word for how rows and indexes work. A push, a restore or a mirror that's allowed may still fail to be saved, and the player is told so.
- The rules about all saved floors are proved from an empty data folder on. Floors that something else wrote there aren't checked for splits or holes.
- That the three patterns are the usual tilings by sliding, half turns and quarter turns is only tested.

## What's also checked as it runs
Every save checks that no floor is removed or changes its pattern or its parent, that a new floor descends from an older one, and that no two floors come from the same outline. Every restore checks that its step has the floor's pattern, and the proof that a floor keeps its pattern relies on that. Both checks allow quarter turns to be reversed. Every tile that's loaded is checked to have 36 squares whose copies fit together.

## What's only tested
Everything else: the pictures and their labels, what players are told, the listings, names, news and its order, the time limits, players who act at once, that a history is in the order that players heard it, that older data opens, and that confirmed pushes, restores and mirrors survive crashes and a failing disk. So is that a mirror keeps a tile's body size and number of limbs, that a variant differs from its parent and lacks one limb if it can, and that outlines are still written as the saved ones were.
