# Reviews

## 2027-01-09, after the cue (5bea0db)
No bug found.

**What I tried**
- Cues in the built program, on a real clock: the ticket's cases 1 to 5 and the pause in case 6, a cue before a turn, a cue and then a pause, 3,000 cues at once, a paste, a terminal that shrinks, and a process that's stopped and continued.
- 240 whole talks, across all four venues, with random cues and a stagehand who sometimes crowds the speaker. At every tick, the arrow, `??`, `((` and `!!` were on the screen just when they were due. Each of 6,950 turns had at least eight ticks of arrow, and at most ten unless he was held up. Each photograph showed just the sheets that weren't pocketed.
- Real wins on tour, with the record behind a link, a dangling link or a linked home folder, under a 250-character name, and cut short, deleted or replaced by a better one in mid-talk. The best result was saved, or the photograph said that it wasn't.
- Two and three games finishing together on one record, with equal and unequal wins. The best was always kept.
- Odd options, and a record that's empty, a folder, a device or a loop of links. Each was refused in one line. Given a named pipe with no writer, the game waits.

**For the owner to decide**

README.md or NOTES.md allows each of these, but each can cost a player something.
1. Quitting doesn't try a failed save again. I won three stars while the record's folder was away, put the folder back, went to the tour screen and quit. The file still had one star. Only playing on to another photograph would have saved the win.
2. `--save` into a missing folder starts the tour with no warning. The player finds out only after earning a result that can't be saved.
3. In a terminal that has become too small, one q quits and throws away the talk, where it would otherwise pause. Two presses of q do that at any size.

## 2027-01-09, terminals, keys and the record's file (e1ce01b)
No bug found.

**What I tried**
- The built program in 256 colors, 16 colors and none, at sizes from 30 by 10 to 400 by 120, and with its output held up for ten seconds. I won a talk in each venue in 16 colors, looking at every tick for characters in their background's color.
- Arrows in both encodings, with Shift or Ctrl, and split in transit. Function keys, control keys, Esc just before another key, and bytes that aren't UTF-8. A key held for thirty seconds didn't slow the clock. SIGTERM, SIGINT, SIGQUIT and SIGHUP each put the terminal back.
- Eight tours of 4,000 ticks in a `Session`, mixing good play with stray keys, pauses, retries, abandoned talks and a shrinking terminal. At every tick the file held just the best results earned. "A new best!" came just when it was due, and each tear had the size that the advice gave, if it gave one.
- Real wins with a limit on file size that cut the save short, with a lock left by a crash, with other files beside the record, and with the terminal closed just after the winning step. The win was saved, or the photograph said that it wasn't and the old record was intact.
- Records with a byte-order mark or CR LF, which open. Records that are doubled, nested in other JSON, or have an extra or repeated field, which are refused and left alone. `--save -`, and a HOME that's empty, relative or not UTF-8.

**For the owner to decide**

None of these breaks a written rule, but each can cost a player something.
1. In 16 colors, a new slide's subtitle and the bar that counts down the audience's reading can't be seen, since both are bright blue on bright blue. So nothing warns that the yellow light is coming back. To see it, run `TERM=xterm tmp/main --venue 2 --seed 12` and look ten seconds into the talk. `TERM=screen` does the same. Each venue's backdrop loses its pattern too. README.md says only that it "looks best in 256 colors".
2. Without color, a lit spot under the ribbon looks just like a dark one, because the paper covers the dots. With `NO_COLOR=1` and `--venue 2 --seed 1`, the fifth to third sheets from the shoe start in the audience's light, and only the floor around them hints at it.
3. A save waits without limit for another game's lock, and says nothing on the screen. I held the lock by hand, as a game that's suspended in mid-save would, and won a talk. The stage froze with no photograph, and neither q nor Ctrl-C did anything. Freeing the lock saved the win, and SIGTERM lost it. This should be rare, since a save is brief.
