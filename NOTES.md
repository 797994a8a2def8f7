# Notes

## Open questions
None.

## Rules that must always hold
1. Every square of a floor is covered by exactly one copy of its tile: no gaps, and no overlaps.
2. The tile's area never changes. A push adds the square that I named, and takes only the matching one.
3. The tile is always one piece with no holes. A push that would spoil that is refused, changes nothing and shows me the squares at fault. No other push of a new square is refused.
4. Only a shape with a body and enough limbs wakes. Then just one lizard leaves, and it takes a room that was empty. No shape wakes twice. A push that leaves a new, well-formed shape always wakes it, unless the floor is resting or no room is empty.
5. A floor is never lost, and its place in the family tree never changes.
6. A push, a restore or a mirror that I was told had worked survives a crash, and isn't lost to somebody who acted at the same time.
7. I hear of pushes, restores and mirrors in the order that they happened, my own among them. What I hear of a room comes before I'm shown the next one.
8. A step, once made, never changes. While it's kept, it shows the same floor and the same name, whatever anyone does later.
9. A floor is always as its newest step shows it. Each confirmed push, restore and mirror is in its history once, in the order that players heard them, even after a crash.
10. Every lizard that has woken since floors had histories can be seen for ever, just as it woke.
11. Mirroring twice, with nothing in between, leaves the floor as it was.
12. A mirror never wakes a lizard, or changes another room or an earlier step.
13. After a restore, whether it worked or the floor had that shape already, every push takes the square that it would have taken at that step.
14. A variant is just one limb short whenever three pushes or fewer can make it so.
15. Only a mirror reverses a floor's quarter turns, or a restore that brings back its step's turns. Every other change keeps the pattern exactly, or isn't saved.

## Other rules
- A lizard has a body of at least 12 squares, and five limbs of three squares or more. A limb on a smaller thick part counts, so it needn't touch the body.
- Apart from which way its quarter turns go, each floor keeps one pattern for good, since a shape only fits the pattern that it grew in. So there's a founding hall for each pattern, and a family for each hall.
- A mirror turns the tile over about the line between columns m and n, however far it has crept, and the copies with it. That reverses the way that quarter turns go, and so changes which square a later push takes. A restore brings back the way that they went at its step, and a variant's go as its parent's did when it woke.
- A mirror is refused if it would leave just the same squares, though it would have reversed their quarter turns. The floor rests afterwards exactly if it did before, so a mirror image that's a new lizard waits for a push.
- After its lizard leaves, a floor rests until a push unmakes the shape, or it's restored to a step when it wasn't resting.
- Anyone may push, restore or mirror any floor. There are no owners, locks or bans. Only each connection is slowed, and a visitor's share isn't limited.
- Squares are joined only by their sides. A gap that's open only at a corner is a hole.
- A push that encloses a hole also splits the tile, and the refusal marks both. In a split, every square outside the largest piece is marked. If pieces tie for largest, just one of them is left unmarked.
- A square is thick if it's in a solid two by two. The body is the largest piece of thick squares. A limb with toes counts once, and a neck with no free end doesn't count.
- Two lizards are the same if one can be slid or turned onto the other, whatever their rooms or patterns. A mirror image is a new lizard.
- A lizard takes the empty room with the lowest number, at once. The floor that it left keeps its shape.
- A variant is made by up to three random pushes, too quickly for players to notice. One limb short means a body of at least 12 squares and exactly four limbs. A variant never wakes without a player's push, even if it's born well-formed.
- There are 100,000 rooms. Once they're all paved, pushes still work, but lizards sleep on.
- A square keeps its label when the view moves to follow a creeping tile. Columns run a to z, then A to Z, and rows 1 to 99, and then they repeat. A capital stands for the small letter unless its own column is in view.
- Each floor numbers its own steps. Step 0 is the floor as it was paved, or as it stood when floors got histories. Each accepted push, restore or mirror is the next step, and a refusal is none.
- A floor keeps its newest 1,000 steps, and for good step 0 and each step that woke a lizard. It forgets the others, and never reuses a number.
- `history` lists 20 kept steps, newest first, and gives the command for older ones if any remain.
- `show` and `lizard` print a line and then the step's picture, without the heading and caption that `look` has. They use the labels of that time, and the player's present color setting.
- A restore brings back a step's squares, and the floor rests exactly if it did then. It never wakes a lizard, calls one back or changes another room. It's refused only if the floor has both those squares and that step's way of turning already, even if only one of the two was resting.
- If a restore or a mirror takes a square out of view just as somebody pushes it, they're told that it isn't in view.
- If a history can't be read, the player is told so. After the disk has been full, pushes, restores and mirrors may go on failing for a second once there's room.
- Floors aren't checked for splits or holes as they load.
- Everyone starts in room 1. Speech, pushes, restores and mirrors are heard in the room, and a waking is heard everywhere.
- Steps that are saved together are drawn once. A picture, a history or a refusal may show a step just before its news arrives.
- A name is 1 to 20 ASCII letters or digits, put in lower case. It has no password, and is held only while its player is connected. It's saved with each of their steps. Speech and settings aren't saved.
- A typo doesn't end the connection. Speech with a control character is treated as one.
- Up to 1,000 players may connect, if the limit on open files allows. A line of over 1,024 bytes ends the connection, as does taking two minutes to give a name or finish a line. A name that's refused earns no more time. A named player may stay silent for ever.
- In a full hall, a visitor at the name prompt may get five seconds, and not two minutes. If they haven't sent a line by then, the next to connect takes their place, and they're told that the halls are crowded. When several are waiting there, it can happen sooner.
- After a burst of 100 commands, a player is slowed to ten a second. One who is 16 KB behind on news misses the rest, and is told so. That can happen to anyone when a full hall acts at once. If their connection is backed up and accepts nothing for a minute, it's ended.
