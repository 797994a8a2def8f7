# Reviews

## 2027-01-07, after mirrors (e916bd2)
**No bug found.**

### What I tried, on the built server
- **An independent model** of the three patterns, limbs, waking, resting and histories. It agreed on 96,000 pushes, 12,000 refusals, 5,000 mirrors and 3,900 wakings, with restores, forgotten steps, tiles that crept past where the labels repeat, and 59 restarts.
- **Races.** Twelve players pushed, restored and mirrored at once in room 3, through dropped connections, kills and shutdowns. Over 40,000 steps, what each heard matched the history, and replaying the history gave the floor.
- **Size.** 1.3 million mirrors on 240 floors, with 35 kills, lost no confirmed step, and the server then started in 0.3 s. I also tried a hall of 999 players, but not 100,000 rooms.
- **Text.** Emoji, direction marks, invalid UTF-8, CRLF, names like `GET`, the largest numbers, the longest line, half-closed connections and floods of typos.
- **Data.** Folders from both older servers, a link, a second server, a folder replaced while in use, writes that fail for a while, and files that are missing, cut short or damaged. Apart from 4 below, a fault was reported to the player, or stopped the server from starting.

### For the owner to decide
These follow the rules as written, or need a damaged file, but each could hurt a user.

1. **Two plain squares in room 3 can look alike and push differently.** On new data, `go 3` and `push q8` takes l12. After `mirror` and `push o12`, the floor is the plain square again, but `push q8` now takes o7. Nothing says that the quarter turns are reversed, and on that square both `restore 0` and `mirror` are refused. The way back is to push anything and then `restore 0`. Should that restore be allowed at once? NOTES.md asks this too.
2. **The ticket's fourth case can't happen as written.** Its `restore 8` gets `Step 8 is forgotten. Try: history`, as the rule on keeping 1,000 steps requires. Was the case mistaken? NOTES.md asks this too.
3. **One visitor can wipe out a floor's unfinished work in seconds.** By reconnecting, which resets the pace, I sent 1,001 mirrors in 1.5 s. Every earlier step that hadn't woken a lizard was then forgotten for good, except step 0. Is that acceptable among trusted company?
4. **A log that's cut short after a crash loses confirmed steps.** I woke a lizard at step 9, killed the server and cut 100 bytes off its log. It started at step 8, and only its own log said that anything was removed. After a clean shutdown, the same cut stops it from starting. Should README.md warn against an incomplete copy of the data folder?
5. **Damage to a history file can stop play.** With the files damaged while the server ran, 35 of 61 floors couldn't be mirrored or restored, and players were told to try again later. A start on damaged files was refused, and asked for a backup. Should README.md say how to make one?
6. **If a full hall acts at once, everyone misses news.** When 997 players in one room each sent `mirror` together, all were confirmed, but all were told that they'd fallen behind. A `look` in another room waited 6 s. With 300 at once, nobody missed anything, and it waited 0.5 s. Is that enough?

## 2027-01-07, a second look at the same code (4f02f5f)
**One minor bug found.** It loses nothing, and the floor can still be played.

### Bug: a variant can be far more than a limb or two short
NOTES.md says that a variant is left one limb short, or two when no push would meet that aim. The owner allowed two. Of 99,997 variants in room 1's family, one lacked three limbs and five lacked a body. Variants are random, so repeat these on new data.

- **Input:** in room 1, push each of `o6 m6 k6 m5 k5 n13 m4 k4 k3 n14 j3 j2`, and then `go 4`.
  - **Right answer:** a floor that ends `Limbs @@: 4 (needs 5).`, or 3 at worst. Six different single pushes would leave this lizard its body and four limbs.
  - **Seen:** `Limbs @@: 2 (needs 5).`, in 11 runs of 200.
- **Input:** in room 1, push each of `j8 j11 j9 l6 m6 q10 q12 q9 n13 q13 r9 n14 r13 m5 n15 l9`, and then `go 4`.
  - **Right answer:** a body of at least 12 squares and four limbs, which two or three pushes can leave.
  - **Seen:** a body of 6 to 10 squares as well as a missing limb, in 31 runs of 40. Most ended `Body: 6 squares (needs 12). Limbs @@: 4 (needs 5).`

### What I tried, on the built server
- **All 100,000 rooms.** Eight players paved them by pushing, and raced for the last one. After a kill, the server started in 0.8 s and used 63 MB. All 99,997 lizards could be shown, had a body and five limbs, and were different. New lizards then slept on, and listings took about 1 ms.
- **The time limits, on a real clock.** Silence before a name, refused names, and lines that trickled in with and without news all ended at two minutes. A client that read nothing was dropped at one. A silent player stayed for 270 s, and a paste of 2,500 commands was answered in full, in four minutes.
- **Pictures.** An independent model agreed with 48,000 floors and 9,000 refusals, square by square, plain and in color. That covered labels, marked squares and the shades of touching copies, in every pattern, with mirrors and with tiles up to 34 squares long.
- **One floor with 1.2 million steps.** It kept just the right steps through a kill, and `history`, `show` and `lizard` took 6 ms at most throughout.
- **Crowds.** A thousand players arrived at once, and then all but one reset their connections just after sending steps. Their names were freed. A paste of 90 KB of speech was heard in full. A shutdown said goodbye to a full hall.
- **Starting.** IPv6, a port in use, odd `--data` paths, a folder that holds other files, and one data folder inside another.

### For the owner to decide
The six above are still open. These two are the server library's way of holding off callers, but they differ from what NOTES.md tells a player.

7. **In a full hall, a newcomer may get five seconds to give a name, and not two minutes.** With 999 players in, a visitor sat at the name prompt for 6 s. The next to connect took their place, and they read `The halls are crowded. Come back later.` Should NOTES.md say so?
8. **With a hard limit of 1,024 open files, only 704 players fit, and not 1,000.** The server's log says so, and what to raise the limit to. Should README.md?
