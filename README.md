# Something on Your Shoe

A stealth game for the terminal. The keynote speaker has walked on trailing twenty sheets of toilet paper, and you are the stagehand. You have two minutes to tear it off in pieces too small to notice, and to pocket them. Then comes the photograph.

    stet build
    tmp/main              # a new keynote
    tmp/main --seed 7     # the same keynote each time

It needs a terminal of at least 80 by 24, and looks best in 256 colors.

## How to play
| Key | What it does |
|-|-|
| Arrows, WASD or HJKL | Creep. Walk onto a loose piece to pocket it. |
| Space | Pin the ribbon under your foot. A step lets go of it. |
| p or Esc | Pause, and show the instructions. |
| Enter, r | After the photograph, play the next keynote or retry this one. |
| q | Quit. |

When he walks on, pinned paper tears at the perforation with the most pull for its strength. The pull is greatest at your foot, and where the ribbon turns a corner. The close-up below the stage shows weak perforations as deep notches, and colors the piece that would come away.

You can be seen only where the floor is lit: red by the speaker, yellow by the audience and blue by the camera. Scenery blocks all three, and the audience looks away at each new slide. The speaker is heading for the `><`, and shows `??` just before he looks round.

Suspicion rises if you linger in the light, tear off more than three sheets, tear again while he's still listening (`((`), or pin one of the two sheets at his heel, which tugs his shoe. At 100% you're in the photograph too. Pocket all twenty with no more than 20% for three stars.

## What's proved
- The sheets on the shoe, on the floor and in your pocket always total twenty.
- Pinned paper tears only between the foot and the shoe, and no perforation there has more pull for its strength. It tugs, and nothing tears, exactly when the foot is on one of the first two sheets.
- A tear never leaves a stub that's too short to pin, and no sheet ends up under the scenery.
- On a ribbon without corners, the tear is within two sheets of the foot. So pinning its last sheet never makes a big piece.
- No watcher sees a spot if the straight line to it touches scenery. Nothing directly behind scenery is seen by the audience or the camera.
- Suspicion doesn't rise at a moment when you're unseen, every loose piece is small, and you aren't pinning at the heel or while he listens.

## What's only tested
- The amounts of pull and strength, finding the corners, and finding which sheet is under your foot.
- That scenery hides no more than it should, who is watching where, and that the lit floor shows it.
- That all of the open floor can be walked to, the speaker's route, and what each slip costs.
- That the photograph shows every sheet that you didn't pocket, and the rest of the screens and keys.
- That the game can be won. A simulated stagehand plays several whole talks.
