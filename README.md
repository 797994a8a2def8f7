# The Lizard Floor

A shared tiling in which reshaping one lizard reshapes them all, and well-formed ones crawl away to colonize other floors. It's a TCP server, which players reach with any line-by-line client.

    stet build
    tmp/main --listen 127.0.0.1:7000 --data data

The floors are saved in the `--data` folder. To play, run `nc 127.0.0.1 7000` and give a name.

## Playing
Rooms 1, 2 and 3 start out paved with a 6 by 6 square, which is repeated by sliding, half turns and quarter turns. When anyone pushes out a square, every copy gains it and gives up the matching one. A push that would split the tile or enclose a hole is refused, with a picture of the squares at fault.

| Type | To |
|-|-|
| `push q9` | grow the tile into a square beside it. To undo that, push the square that it took |
| `look`, `go 2` | see this floor, or walk to another |
| `rooms`, `tree`, `tree 1` | browse the floors and their family tree |
| `who`, `say hello` | see who's about, or speak to your room |
| `color on` | draw in a terminal's colors, which is much easier on the eye |
| `watch off` | stop redrawing the floor when others push |
| `help`, `quit` | |

A lizard wakes when the tile has a thick body of 12 squares and five narrow limbs, each of three squares or more. It walks to an empty room, and paves it with a variant of itself for players to finish. Each shape wakes only once.

To wake your first, push each of `q8 r8 s8 q10 r10 s10 p6 p5 o5` in turn in a new room 1, and then `go 4`. The tile is `##`, its limbs are `@@`, and the rest are its copies:

       a b c d e f g h i j k l m n o p q r s t u v w x y z
     4 ::------------::::::::::::------------::::::::::::-- 4
     5 ----. . ::::::::////--------@@@@::::::::////-------- 5
     6 ------. :::::::::://----------@@:::::::::://-------- 6
     7 . . . . ////////////@@@@@@######////////////. . . .  7
     8 //. . . . . . ////////////######@@@@@@////////////.  8
     9 . . . . ////////////@@@@@@######////////////. . . .  9
    10 //. . . . . . ////////////######@@@@@@////////////.  10
    11 . . ----////////::::########----////////::::. . . .  11
    12 . . . --//////////::##########--//////////::. . . .  12
    13 --------::::::::::::------------::::::::::::-------- 13

## What's proved
- In all three patterns, each square of the floor is covered by exactly one copy of the tile.
- A tile always has 36 different squares. A push adds its square, and takes only the matching one.
- A push of a new square is refused exactly when it would split the tile or enclose a hole, and then nothing changes. The refusal has cut-off squares just when there's a split, and walled-in squares just when there's a hole.
- A push changes no other paved room. It paves at most one more, which was empty, and only if the shape passes the test for a lizard. That test itself, and that a lizard does wake when it should, are only tested.

## What's checked on every save
No floor is removed, or changes its pattern or its parent. A new floor descends from an older one, and no two floors come from the same outline.

## What's only tested
Everything else: the pictures and their labels, outlines and variants, the listings, names and news, players who act at once, and that confirmed pushes survive crashes and a failing disk.
