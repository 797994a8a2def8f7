# Notes

## Open questions
SPEC.md is a short brief. These are the answers that the program gives today.

- **What are "a body and enough narrow limbs"?** A body of 12 squares and five limbs, for four legs and a tail.
- **Does a floor slide or turn?** Each floor does one or the other for good, since a shape only fits the pattern that it grew in. So there's a founding hall for each pattern, and a family for each hall.
- **Does a lizard wake at every edit of a well-formed shape?** No, or pushing one toe in and out would fill every room. A shape wakes only once.

## Rules that must always hold
1. Every square of a floor is covered by exactly one copy of its tile: no gaps, and no overlaps.
2. The tile's area never changes. A push adds the square that I named, and takes only the matching one.
3. The tile is always one piece with no holes. A push that would spoil that is refused, changes nothing and shows me the squares at fault. No other push of a new square is refused.
4. Only a shape with a body and enough limbs wakes. Then just one lizard leaves, and it takes a room that was empty.
5. A floor is never lost, and its place in the family tree never changes.
6. A push that I was told had worked survives a crash, and isn't lost to somebody who pushed at the same time.
