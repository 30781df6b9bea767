# Something on Your Shoe

This is a stealth game for the terminal. The keynote speaker has walked on trailing twenty sheets of toilet paper, and you are the stagehand. You have until the end of his talk to tear it off in pieces too small to notice, and to pocket them. Then comes the photograph, which shows whatever you missed.

## Your first talk
You need the Stet toolchain, and a terminal of at least 80 columns by 24 rows. In this folder, build the game and start a practice talk in an empty hall:

    stet build
    tmp/main --venue 1 --seed 1

1. Read the briefing, and press Space to start. You are the `(••)` on the left, and the long white strip is the ribbon of paper.
2. He starts walking after five seconds. Before he does, press Up and then Left to stand on the last sheet, and press Space to pin it. The advice under the stage says "Pinned: 1 sheet will tear off when he walks."
3. Wait for him to walk. The advice says "rrip. Off goes a piece of 1 sheet. After it!"
4. When the piece has landed, press Down, Down and Left to walk onto it. The advice says "You pocket 1 sheet."

Go after the other nineteen in the same way, and keep off the lit floor. To stop, press q twice. To play for results that are kept, start the tour:

    tmp/main

## How to play
| Key | What it does |
|-|-|
| Arrows, WASD or HJKL | Creep. Walk onto a loose piece to pocket it. |
| Space | Pin the ribbon under your foot. A step lets go of it. |
| c | Cue the speaker to cut his talking or his slide short, and walk on. A pin holds. |
| p or Esc | Pause and show the instructions, or carry on. |
| t | At the briefing or in a pause, return to the tour screen. The talk earns nothing. |
| Enter | After the photograph, return to the tour screen. In practice, play the next seed. |
| r | After the photograph, retry the keynote. |
| q | Pause in mid-talk. On any other screen, quit. |

Every letter key does the same in either case, on every screen.

**Tearing.** When he walks on, pinned paper tears at the perforation with the most pull for its strength. The pull is greatest at your foot, and where the ribbon turns a corner. The close-up below the stage shows weak perforations as deep notches, and colors the piece that would come away.

**Hiding.** You can be seen only where the floor is lit: red by the speaker, yellow by the audience and blue by the camera. Lit floor also has a dot, and lit paper is speckled: the ribbon's `▇▇` becomes `▒▒`, and a loose piece's `▆▄` becomes `▓░`. Scenery blocks all three watchers, and the audience looks away for six seconds to read each new slide.

**Reading the speaker.** He's heading for the `><`, and shows `??` just before he stops to look round. Before every turn, an arrow over his head points the way that he's about to face: ← or →, ↑ for upstage, or ↓ for the audience. It gives you from 0.8 seconds to a second, or longer if you hold him up. If a tug or a rip changes what he'll do, the arrow changes with it, and he waits if he must to give you the whole warning.

**Cueing.** A cue works from anywhere and costs nothing, and on tour a talk with cues counts like any other. He sets off at once, or if he has to turn, as soon as his arrow has had 0.8 seconds. While he's walking, showing `??` or looking round, c does nothing and isn't saved up. It doesn't shorten the audience's reading or his listening, so mind the `((`.

**Suspicion.** It rises if you linger in the light, tear off more than three sheets, tear again while he's still listening (`((`), or pin one of the two sheets at his heel, which tugs his shoe. It never falls, and at 100% you're in the photograph too. NOTES.md gives the cost of each slip.

**Stars.** The talk ends as soon as you've pocketed all twenty sheets. That earns two stars, or three with no more than 20% suspicion. If time runs out, fifteen or more earn one star. No keynote is promised to be winnable.

## The tour
| Venue | Watchers | Each of his steps | Talk |
|-|-|-|-|
| 1 Rehearsal | speaker | 0.5 s | 3:00 |
| 2 Town Hall | speaker, audience | 0.5 s | 3:00 |
| 3 Trade Fair | speaker, audience, camera | 0.4 s | 2:30 |
| 4 Flow Summit | speaker, audience, camera | 0.3 s | 2:00 |

The Rehearsal is always open, and a star in a venue opens the next. On the tour screen, up and down choose a venue. Enter or Space brings up a new keynote there, and r brings up the keynote of your best result.

A result needs a star to count. More stars is better, then more sheets, then less time, then less suspicion. In a tie, the old one stays. The time leaves out pauses.

## Practice
To practice, give `--seed N`, `--venue V` or both. That skips the tour screen, and neither reads nor writes your record. Any venue is allowed, and the default is 4. A venue outside 1 to 4, or `--save` with either option, is refused with status 2.

## Your record
Your best results are kept in `~/.something-on-your-shoe.json`, or in the file that you name with `tmp/main --save FILE`. Delete the file to start afresh. A missing file in a folder that's there is a fresh tour, and isn't made until there's a result to save.

If the file is unreadable or isn't a record, the game names it, leaves it untouched and exits with status 1. It does the same if the file's folder is missing, and creates nothing.

A new best is saved before its photograph shows, and games that run at once keep each other's results. A save waits two seconds at most for another game. If saving fails, the photograph says so and the result still counts. The game tries again at each later photograph, and once more when you leave, even by Ctrl-C, SIGTERM or SIGHUP. If that last try fails, one line names the file and says why.

## Colors
The game looks best in 256 colors. In 16, the shades are plainer, but everything still differs from what's behind it.

Without color (`NO_COLOR=1`), you can still see what's lit, and the bar on the slide still counts down the audience's reading. You can't tell:
- Whose light is whose, though the advice names whoever sees you on bare floor.
- Whether the spot under the `><` is lit, or floor that someone is drawn over. `!!` still shows when your own spot is.
- Whether `!!` is still gold, or has turned red because being seen has begun to cost.
- Which sheets in the close-up would come away, though the advice says how many.
- Where one sheet of the ribbon ends and the next begins. Each is two characters wide.

## What's proved
`stet prove` shows that these hold for every venue, every seed and any keys. They're about the game's state and the record, and stop short of the keyboard, the timer, the disk and the drawing. A tick is a tenth of a second. The next section says where each group's proofs end.

**The paper**
- The sheets on the shoe, on the floor and in your pocket always total twenty. None leaves your pocket.
- A piece that has landed stays where it is until you stand on it.
- When he walks against a pin, it tugs if the foot is on one of the first two sheets, and otherwise it tears. Nothing tears at any other time.
- It tears between the foot and the shoe, and no perforation there has more pull for its strength. Of any that tie, it's the one nearest the foot.
- The tear is within four sheets of the foot, or two on a ribbon without corners.
- The ribbon runs from the shoe without a gap. While any is left, its third sheet is on a free spot, where a pin tears it. No sheet ends up under the scenery.

**Being seen**
- Nobody sees a spot if the straight line to it touches scenery. Nothing directly behind scenery is seen by the audience or the camera.
- You and the large pieces are noticed only by that sight, and never by a watcher who isn't at the venue.
- Whatever you do, he never faces a new way until his arrow has pointed that way for the last eight ticks.
- He hesitates before he stops to look round.

**Cues**
- A cue counts just when he's talking or presenting, and is forgotten when he sets off. By itself it changes nothing else, so it lifts no pin and costs nothing.
- No number of cues makes him leave later: each tick of a stop brings his first step one tick nearer, or at least one if he's cued.
- Once cued, he stays only while his arrow shows a turn that he has to make.
- Until he reaches a mark, nothing changes that mark, what he'll do there or the mark after it. He then does what was planned.

The last three are proved of the speaker by himself, apart from the game that moves him on.

**Suspicion and stars**
- Suspicion doesn't rise at a moment when you're unseen, every loose piece is small, and you aren't pinning at the heel or while he listens.
- It rises by exactly the costs in NOTES.md, up to 100%, and never falls. He listens for fifty ticks after each rip. Pocketing the last sheet ends the talk before anything more is added.
- Pocketing all twenty sheets earns two stars, or three with no more than 20% suspicion. Running out of time with fifteen or more earns one, and being caught earns none.
- Nothing changes once the talk has ended.

**The record**
- A talk has a result just when it has a star, and the result has that talk's stars, sheets, time and suspicion.
- A result becomes the best just when it's better by the order above. That changes no other venue's best, never costs a star or a sheet, and never locks a venue.
- A venue is open just when it's the Rehearsal or the one before it has a result, and a locked one is never the chosen one.
- What's written in a save reads back as a record. It keeps the file's result in each venue, unless this game's is better.
- Once the tour is given a talk's result, your best in that venue is at least as good, even if saving fails, and no other best is worse. Only a better result counts as a new best.
- If the tour has a save marked as owed, its last try saves all of your bests or prints a line. Otherwise it neither saves nor prints.
- The game writes files only by saving the record, and each save asks to wait at most two seconds for another game.

**The rest**
- A retry starts just the game that its seed starts in that venue, and keeps that seed's number. In practice, the next keynote is that of the next seed, in the same venue.
- The photograph's layout gives every loose piece a place inside the print, clear of the others.
- A key never wipes out the news of a rip or a tug, unless it pockets something.
- Starting a talk, creeping, pinning, cueing and each tick never crash.

## What's only tested
`stet test --scripts` tries these on many cases, but no proof covers them.

**The paper**
- The amounts of pull and strength are those in NOTES.md, and the ribbon's corners are found correctly.
- You can walk to every spot, a piece lands in a second, and stepping on it pockets it.

**Being seen**
- Each watcher looks where he should, and scenery hides no more than it should.
- The arrow lasts no more than a second unless you hold him up, and there's none when he won't turn.
- The speaker keeps pacing, hesitates for a second, and doesn't turn until the hesitation ends. The slides and the camera keep their timing.
- In the first three venues, you start unseen and off every path that the speaker can take.

**Cues**
- The game gives the speaker one tick in each of its own, and doesn't otherwise hold him up because of a cue.
- Once cued, he goes just when he should, and his steps take their usual time.
- The whole keynote has the same stops with cues as without. Cues don't shorten the audience's reading or hurry the camera, and a win with cues is saved.

**The record**
- Each finished talk's result is given to the tour, under the right venue and seed. Practice and abandoned talks earn nothing.
- A failed save is marked as owed, each way of leaving makes the last try, and its line names the file and says why.
- The wait for another game ends on time.
- The file is read and replaced correctly. A kill, a power cut or a failing disk leaves the old record or the new, two games keep each other's results, and a file that isn't a record is left alone. These tests run on a simulated disk.
- A missing folder stops the tour at the start, and a missing file doesn't.

**The keys and the screens**
- The options and the keys do what this page says, in either case. That includes pausing, the stagehand's speed and the first talk above.
- The floor is lit just where you can be seen, in the watcher's color. The scenery, the paper and the arrow are drawn where they are, and an absent watcher isn't drawn.
- The close-up's notches and colors, the advice, the clock, the meter and the warning signs show what they should, and no warning sign covers another.
- In each ending, the finished photograph shows every sheet that you didn't pocket and no others. It prints the seed's number and announces what the talk did for your record.
- The tour screen and the briefing say what they should.
- Every character differs from its background in 16 colors and in 256, and the slide's bar shows in both and without color.
- The characters alone tell lit paper from dark, and the ribbon from a loose piece.

**The venues**
- A Flow Summit lasts two minutes by the clock, and each venue's first steps and turns come on time. These tests run the whole program on a simulated clock. The other venues' lengths are tested in ticks.
- A seed gives the speaker the same route and stops in every venue, whatever you do, and the same timing in a venue if he's left alone.
- The venues get harder. At three and a third keys a second, over seeds 0 to 39, a simulated stagehand who gives no cues wins 40, 39, 18 and 7 talks. The test asks for at least 36 Rehearsals, and no more in any venue than in the one before.

## What's checked as it runs
The code that takes the keys, draws the screens and saves the record isn't proved free of crashes. Its indexes and arithmetic are checked as it runs.

## Changing the game
AGENTS.md says where the code and its tests are. NOTES.md has the rules that must always hold, and the finer ones that this page leaves out.
