# Reviews

## 2027-01-09, after the cue (5bea0db)
No bug found.

**What I tried**
- Cues in the built program, on a real clock: the ticket's cases 1 to 5 and the pause in case 6, a cue before a turn, a cue and then a pause, 3,000 cues at once, a paste, a terminal that shrinks, and a process that's stopped and continued.
- 240 whole talks, across all four venues, with random cues and a stagehand who sometimes crowds the speaker. At every tick, the arrow, `??`, `((` and `!!` were on the screen just when they were due. Each of 6,950 turns had at least eight ticks of arrow, and at most ten unless he was held up. Each photograph showed just the sheets that weren't pocketed.
- Real wins on tour, with the record behind a link, a dangling link or a linked home folder, under a 250-character name, and cut short, deleted or replaced by a better one in mid-talk. The best result was saved, or the photograph said that it wasn't.
- Two and three games finishing together on one record, with equal and unequal wins. The best was always kept.
- Odd options, and a record that's empty, a folder, a device or a loop of links. Each was refused in one line. Given a named pipe with no writer, the game waits.

**For the owner to decide**

README.md or NOTES.md allows each of these, but each can cost a player something.
1. Quitting doesn't try a failed save again. I won three stars while the record's folder was away, put the folder back, went to the tour screen and quit. The file still had one star. Only playing on to another photograph would have saved the win.
2. `--save` into a missing folder starts the tour with no warning. The player finds out only after earning a result that can't be saved.
3. In a terminal that has become too small, one q quits and throws away the talk, where it would otherwise pause. Two presses of q do that at any size.
