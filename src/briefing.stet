// Draws the page of instructions, which is shown at the start and during a pause.
import ./picture { Picture }
import ./scene { SheetLook }
import ./sight { WatcherKind }
import ./suspicion { small_piece }
import ./title
import ./venue { Venue }
import ./wording { watchers_in_words }

const steps: List<(Text, Text)> = [
  ("Creep", "onto the ribbon with the arrows, WASD or HJKL."),
  ("Pin", "it with Space. When he walks on, the most strained perforation"),
  ("", "between your foot and his shoe tears. The close-up shows which."),
  ("Cue", "him with c to cut his talking or his slide short, and walk on."),
  ("Keep", "each piece to {small_piece} sheets, and let him stop listening between rips."),
  ("Don't", "pin the two sheets at his heel, or you'll tug his shoe."),
  ("Pocket", "each loose piece by walking onto it."),
  ("Hide", "behind the scenery. You can be seen only where the floor is lit:"),
]

fn draw_legend(edit canvas: Picture, column: Int, watcher: WatcherKind) {
  canvas.write(column, 17, "· · ", :tissue, scene.glow(watcher))
  canvas.write(column + 5, 17, "the {watcher.name}", :tissue)
}

// Paper in the speaker's light, and in the dark.
fn draw_paper_legend(edit canvas: Picture) {
  (ribbon, piece) = (SheetLook.attached, SheetLook.landed)
  canvas.write(11, 18, ribbon.lit.repeat(2), :white, :gaze)
  canvas.write(16, 18, "lit ribbon", :tissue)
  canvas.write(32, 18, piece.lit.repeat(2), :cream, :gaze)
  canvas.write(37, 18, "lit loose piece", :tissue)
  canvas.write(54, 18, ribbon.dark, :white, :boards)
  canvas.write(56, 18, piece.dark, :cream, :boards)
  canvas.write(59, 18, "both in the dark", :tissue)
}

pub fn draw(edit canvas: Picture, venue: Venue, prompt: Str) {
  title.draw(edit canvas)
  canvas.write_centered(2, "At the {venue.title}. Watching: {watchers_in_words(venue)}.", :crew)
  canvas.write_centered(
    6,
    "The keynote speaker has walked on trailing twenty sheets of toilet paper.",
    :white,
  )
  canvas.write_centered(
    7,
    "You are the stagehand. The photograph is in {venue.talk_time_in_words}.",
    :white,
  )

  for index, (verb, rest) in steps {
    canvas.write(4, 9 + index, verb.pad_start(6), :crew)
    canvas.write(11, 9 + index, rest, :tissue)
  }

  draw_legend(edit canvas, 11, :speaker)
  if venue.has_audience { draw_legend(edit canvas, 32, :audience) }
  if venue.has_camera { draw_legend(edit canvas, 54, :camera) }
  draw_paper_legend(edit canvas)

  slides = if venue.has_audience { " The audience looks away at each new slide." } else { "" }
  house = if venue.has_audience { "the audience" } else { "the seats" }
  canvas.write_centered(19, "He's heading for the ><.{slides}", :gray)
  canvas.write_centered(
    20,
    "An arrow over his head warns of each turn: ←, →, ↑ upstage or ↓ {house}.",
    :gray,
  )
  canvas.write_centered(22, prompt, :gold)
}
