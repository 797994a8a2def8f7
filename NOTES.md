# Notes

## Rules that must always hold
1. Every square of a floor is covered by exactly one copy of its tile: no gaps, and no overlaps.
2. The tile's area never changes. A push adds the square that I named, and takes only the matching one.
3. The tile is always one piece with no holes. A push that would spoil that is refused, changes nothing and shows me the squares at fault. No other push of a new square is refused.
4. Only a push wakes a lizard, and only if it leaves a body of at least 12 squares and five limbs of three squares or more. A new shape like that always wakes, unless the floor is resting or no room is empty. Just one lizard leaves, and it takes a room that was empty. No shape wakes twice.
5. A variant is just one limb short whenever three pushes or fewer can make it so.
6. A floor is never lost, and its place in the family tree never changes.
7. A floor is always as its newest step shows it. Each push, restore or mirror that I was told had worked is in its history once, in the order that players heard them, even after a crash or when somebody acted at the same time.
8. I hear of steps in the order that they happened, my own among them. What I hear of a room comes before I'm shown the next one.
9. A step never changes, whatever anyone does later, and its number is never reused. A floor keeps its newest 1,000 steps and step 0, and every lizard that has woken since floors had histories can be seen for ever, just as it woke.
10. A restore or a mirror changes no other room. Mirroring twice, with nothing in between, leaves the floor as it was. After a restore, whether it worked or the floor had that shape already, every push takes the square that it would have taken at that step.
11. A floor starts with the exact pattern that its parent had when the lizard woke, and keeps it, since a shape only fits the pattern that it grew in. Only a mirror reverses its quarter turns, or a restore that brings back its step's turns. Any other change of pattern isn't saved.

## Other rules
**Shapes**
- Squares are joined only by their sides. A gap that's open only at a corner is a hole.
- A push that encloses a hole also splits the tile, and the refusal marks both. If pieces tie for largest, just one of them is left unmarked.
- A square is thick if it's in a solid two by two, and the body is the largest piece of thick squares. A limb with toes counts once, and a neck with no free end doesn't count. A limb on a smaller thick part counts, so it needn't touch the body.
- A lizard that has woken can't wake again in another room or pattern, but its mirror image is a new lizard.
- A square keeps its label when the view moves to follow a creeping tile. Columns run a to z, then A to Z, and rows 1 to 99, and then they repeat. A capital stands for the small letter unless its own column is in view.

**Waking**
- A lizard moves at once, and its variant is made too quickly for players to notice. The floor that it left keeps its shape.
- A well-formed shape that a variant is born with, or that a restore or a mirror leaves, waits for a player's push.
- There are 100,000 rooms. Once they're all paved, pushes still work, but lizards sleep on.

**Steps**
- Each floor numbers its own steps. Step 0 is the floor as it was paved, or as it stood when floors got histories.
- `history` lists 20 kept steps, newest first, and gives the command for older ones if any remain.
- `show` and `lizard` print a line and then the step's picture, without the heading and caption that `look` has. They use the labels of that time, and the player's present color setting.
- A mirror's line stays between columns m and n, however far the tile has crept. A mirror that would leave the same squares is refused even though it would have reversed their quarter turns, and a restore of the same squares and turns is refused even if only one of the two floors was resting.
- If a restore or a mirror takes a square out of view just as somebody pushes it, they're told that it isn't in view.
- If a history can't be read, the player is told so. After the disk has been full, steps may go on failing for a second once there's room.

**Company**
- Everyone starts in room 1. Speech and steps are heard in the room, and a waking is heard everywhere.
- Steps that are saved together are drawn once. A picture, a history or a refusal may show a step just before its news arrives.
- A name is 1 to 20 ASCII letters or digits, put in lower case. It's held only while its player is connected. Speech and settings aren't saved.
- A typo doesn't end the connection. Speech with a control character is treated as one.
- A line of over 1,024 bytes ends the connection, as does taking two minutes to give a name or finish a line. A name that's refused earns no more time. A named player may stay silent for ever.
- In a full hall, a visitor at the name prompt may get five seconds, and not two minutes. If they haven't sent a line by then, the next to connect takes their place, and they're told that the halls are crowded. When several are waiting there, it can happen sooner.
- After a burst of 100 commands, a connection is slowed to ten a second. A player who is 16 KB behind on news misses the rest, and is told so. That can happen to anyone when a full hall acts at once. If their connection is backed up and accepts nothing for a minute, it's ended.
