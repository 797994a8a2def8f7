# Reviews

## 2027-01-07, after mirrors (e916bd2)
**No bug found.**

### What I tried, on the built server
- **An independent model** of the three patterns, limbs, waking, resting and histories. It agreed on 96,000 pushes, 12,000 refusals, 5,000 mirrors and 3,900 wakings, with restores, forgotten steps, tiles that crept past where the labels repeat, and 59 restarts.
- **Races.** Twelve players pushed, restored and mirrored at once in room 3, through dropped connections, kills and shutdowns. Over 40,000 steps, what each heard matched the history, and replaying the history gave the floor.
- **Size.** 1.3 million mirrors on 240 floors, with 35 kills, lost no confirmed step, and the server then started in 0.3 s. I also tried a hall of 999 players, but not 100,000 rooms.
- **Text.** Emoji, direction marks, invalid UTF-8, CRLF, names like `GET`, the largest numbers, the longest line, half-closed connections and floods of typos.
- **Data.** Folders from both older servers, a link, a second server, a folder replaced while in use, writes that fail for a while, and files that are missing, cut short or damaged. Apart from 4 below, a fault was reported to the player, or stopped the server from starting.

### For the owner to decide
These follow the rules as written, or need a damaged file, but each could hurt a user.

1. **Two plain squares in room 3 can look alike and push differently.** On new data, `go 3` and `push q8` takes l12. After `mirror` and `push o12`, the floor is the plain square again, but `push q8` now takes o7. Nothing says that the quarter turns are reversed, and on that square both `restore 0` and `mirror` are refused. The way back is to push anything and then `restore 0`. Should that restore be allowed at once? NOTES.md asks this too.
2. **The ticket's fourth case can't happen as written.** Its `restore 8` gets `Step 8 is forgotten. Try: history`, as the rule on keeping 1,000 steps requires. Was the case mistaken? NOTES.md asks this too.
3. **One visitor can wipe out a floor's unfinished work in seconds.** By reconnecting, which resets the pace, I sent 1,001 mirrors in 1.5 s. Every earlier step that hadn't woken a lizard was then forgotten for good, except step 0. Is that acceptable among trusted company?
4. **A log that's cut short after a crash loses confirmed steps.** I woke a lizard at step 9, killed the server and cut 100 bytes off its log. It started at step 8, and only its own log said that anything was removed. After a clean shutdown, the same cut stops it from starting. Should README.md warn against an incomplete copy of the data folder?
5. **Damage to a history file can stop play.** With the files damaged while the server ran, 35 of 61 floors couldn't be mirrored or restored, and players were told to try again later. A start on damaged files was refused, and asked for a backup. Should README.md say how to make one?
6. **If a full hall acts at once, everyone misses news.** When 997 players in one room each sent `mirror` together, all were confirmed, but all were told that they'd fallen behind. A `look` in another room waited 6 s. With 300 at once, nobody missed anything, and it waited 0.5 s. Is that enough?
