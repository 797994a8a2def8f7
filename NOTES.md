# Notes

## Open questions
SPEC.md is a short brief. These are the answers that the program gives today.

- **What are "a body and enough narrow limbs"?** At least a body of 12 squares, and five limbs of three squares or more, for four legs and a tail. With limbs of two, five pushes made a comb that passed for a lizard.
- **Must a limb grow from the body?** No. One on a smaller thick part counts too, so in a new room 1, `o13 n6 p6 n5 p5 p4 p3 l6 k6 q7 q6 l5 n4 m13` wakes a lizard with only four limbs on its body. Requiring it would unmake some saved lizards.
- **Does a floor slide or turn?** Each floor keeps one pattern for good, since a shape only fits the pattern that it grew in. So there's a founding hall for each pattern, and a family for each hall.
- **Does a lizard wake at every edit of a well-formed shape?** No, or pushing one toe in and out would fill every room. A shape wakes only once, and its floor then rests until the shape is unmade.
- **May anyone spoil a finished floor?** Yes, since the spec says that anyone may push. There are no owners, locks or bans.
- **Should one visitor's share be limited?** Only each connection is slowed. A script that keeps reconnecting can push thousands of times a second, and since rooms are never emptied, it could pave them all for good. A limit for each address would also slow a class that shares one.

## Rules that must always hold
1. Every square of a floor is covered by exactly one copy of its tile: no gaps, and no overlaps.
2. The tile's area never changes. A push adds the square that I named, and takes only the matching one.
3. The tile is always one piece with no holes. A push that would spoil that is refused, changes nothing and shows me the squares at fault. No other push of a new square is refused.
4. Only a shape with a body and enough limbs wakes. Then just one lizard leaves, and it takes a room that was empty. No shape wakes twice. A push that leaves a new, well-formed shape always wakes it, unless the floor is resting or no room is empty.
5. A floor is never lost, and its place in the family tree never changes.
6. A push that I was told had worked survives a crash, and isn't lost to somebody who pushed at the same time.
7. I hear of pushes in the order that they happened, my own among them. What I hear of a room comes before I'm shown the next one.

## Other rules
- Squares are joined only by their sides. A gap that's open only at a corner is a hole.
- A push that encloses a hole also splits the tile, and the refusal marks both. In a split, every square outside the largest piece is marked. If pieces tie for largest, just one of them is left unmarked.
- A square is thick if it's in a solid two by two. The body is the largest piece of thick squares. A limb with toes counts once, and a neck with no free end doesn't count.
- Two lizards are the same if one can be slid or turned onto the other, whatever their rooms or patterns. A mirror image is a new lizard.
- A lizard takes the empty room with the lowest number, at once. The floor that it left keeps its shape.
- A variant is made by up to three random pushes, which aim to leave it one limb short. A few miss that aim, when no push would meet it. A variant never wakes without a player's push, even if it's born well-formed.
- There are 100,000 rooms. Once they're all paved, pushes still work, but lizards sleep on.
- A square keeps its label when the view moves to follow a creeping tile. Columns run a to z, then A to Z, and rows 1 to 99, and then they repeat. A capital stands for the small letter unless its own column is in view.
- Everyone starts in room 1. Speech and pushes are heard in the room, and a waking is heard everywhere.
- Pushes that are saved together are drawn once. A picture or a refusal may show a push just before its news arrives.
- A name is 1 to 20 ASCII letters or digits, put in lower case. It has no password, and is held only while its player is connected. Names, speech and settings aren't saved.
- A typo doesn't end the connection. Speech with a control character is treated as one.
- Up to 1,000 players may connect. A line of over 1,024 bytes ends the connection, as does taking two minutes to give a name or finish a line. A name that's refused earns no more time. A named player may stay silent for ever.
- After a burst of 100 commands, a player is slowed to ten a second. One who is 16 KB behind on news misses the rest, and is told so. If their connection is backed up and accepts nothing for a minute, it's ended.
