# Notes

## Open questions
None.

## Rules that must always hold
Each of these holds in every venue.

1. No paper appears or vanishes: the sheets on the shoe, on the floor and in my pocket always total twenty.
2. The paper tears only between my foot and the shoe, at the perforation with the most pull for its strength.
3. If I pin it too close, it tugs the shoe and nothing tears.
4. I'm never left with paper that I can't get: no stub too short to pin, and no piece out of reach.
5. Nobody sees me, or a piece of paper, through scenery.
6. If I stay out of sight and tear small pieces, without hurrying, nobody gets suspicious.
7. The closing photograph shows every sheet that I didn't pocket, and no others.
8. Whatever I do, the speaker never faces a new way until his arrow has pointed that way for 0.8 seconds.
9. A seed, or a retry, gives me the same keynote: the same perforations, route and stops, whatever the venue.
10. A saved result is only ever replaced by a better one that I earned on tour, even if the game is killed while saving.
11. However often I cue him, he never leaves later than he would have, and his route and what he does at each mark stay the same.
12. A best that I earned on tour is in my record once I've left, or else I'm told that it isn't.
13. No other game can hold mine up for more than two seconds at a save.
14. In 256 colors, 16 or none, I can see whether any sheet in view is lit, and how long the audience will go on reading.

## Other rules
These are the rules that neither SPEC.md nor README.md gives.

**The stagehand**
- I take at most one step in each tick, however fast the keyboard repeats. A step that comes too fast waits for the next tick. A later step replaces it, and a pin on the ribbon cancels it.
- A tug or a rip ends the pin. Holding Space down pins again at once, so it can tug again.
- Space on bare floor is reported only when there's no other news.

**The paper**
- Where the ribbon crosses itself, a foot pins the sheet nearer the shoe.
- The pull is 24 at the foot, then 18, 14, 10, 8 and 6 toward the shoe, and 4 beyond that. It's half as much again at a corner.
- A perforation's strength is from 3 to 7. The one at the heel is weak (3) and the next two are tough (9), so a pin on the third sheet takes the whole ribbon off and leaves a clean shoe.
- A torn piece blows about for a second, and can't be pocketed until it lands. Touching any sheet pockets all of it, and every other piece that has landed on that spot.
- The scenery is cleared for the photograph, so a piece left behind a plant still counts.

**Suspicion**
- Only the spot under my feet counts for being seen, and only at each tick. So a step into the light and straight back can go uncounted.
- The first 0.7 seconds in view are free, and that allowance comes back as fast in hiding. After it, being seen costs 10% a second, or 20% by the speaker.
- A piece costs 10% for each sheet beyond three, and having any such pieces in view costs 2% a second in all, however many there are.
- A tug costs 20%, and a rip within five seconds of the last costs 10%. Scenery doesn't muffle these or a big rip, and after each the speaker turns to look.

**The speaker**
- He waits if I'm in his way.
- His arrow comes up a second before he turns, or at his last turn if that was less than a second before. There's none when he'll go on facing the same way, even if `??` shows. It stays up longer only if I hold him up, by standing in his way or with a tug or a rip. After one of those last two he may walk on too near a corner or a mark to warn of it, and he then puts off his first step until the arrow can have its 0.8 seconds. Only that or a cue makes him wait for the arrow.
- Only the first cue at each stop matters. If he's already facing the way that he'll go, his first step comes one step's time after it, on the talk's clock. If he has to turn, an arrow that's already up counts from when it came up, and any other comes up at the next tick.

**The screens**
- `!!` moves up a row to make room for the speaker's signs.
- While the terminal is too small, the talk waits, and q quits rather than pauses.
- The time played is counted in whole ticks, so a win between two ticks has the time of the earlier one.
- The tour screen chooses the last open venue only when the game starts. Coming back to it, the venue that I just left is still chosen.
- W and K are up on the tour screen, and S and J are down, as they are on the stage.

**The record**
- A game reads the record when it starts and each time that it saves, and takes in another game's results then. A result that the other game has already equaled or beaten isn't announced as a best, nor is a venue that it has already opened.
- Saving fails if the file has stopped being a record, if its folder is missing, or if the wait for another game runs out. Each photograph says so until a save works. The last try is made from any screen, only its failure is printed, and that doesn't change the exit status.
- The screen stands still while a save waits, and keys pressed meanwhile count afterward. A signal ends the wait, and the last try then has its own two seconds.
- An empty file isn't a record, and nor is one with a result whose stars don't fit its sheets and suspicion.
- If the record is a link, its folder is the one that the link leads into.
- With HOME unset and no `--save`, the tour doesn't start: the game prints one line and exits with status 1.
