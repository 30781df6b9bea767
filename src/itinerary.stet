// Draws the tour screen, which lists the venues and the best result in each.
import ./picture { Ink, Picture }
import ./record { Score }
import ./title
import ./tour { Tour }
import ./venue { Venue }
import ./wording { stars_text, time_text, watchers_in_words }

fn score_text(score: Score) -> Text {
  "{stars_text(score.stars)}  {score.sheets} sheets   {time_text(score.ticks)}   {score.suspicion}% suspicion   seed {score.seed}"
}

pub fn draw(edit canvas: Picture, tour: Tour) {
  title.draw(edit canvas)
  canvas.write_centered(2, "The tour. A star in one venue opens the next.", :crew)
  for index, venue in Venue.all {
    row = 7 + 4 * index
    is_open = tour.record.is_open(venue)
    ink: Ink = if venue == tour.chosen { :gold } else if is_open { :white } else { :gray }
    if venue == tour.chosen { canvas.write(6, row, ">", ink) }
    canvas.write(
      8,
      row,
      "{index + 1} {venue.title.pad_end(13)} {if is_open { "open" } else { "locked" }}",
      ink,
    )
    canvas.write(34, row, "Watching: {watchers_in_words(venue)}", :gray)
    match tour.record.best(venue) {
      some(score) => canvas.write(10, row + 1, score_text(score), :cream)
      none => canvas.write(10, row + 1, "No result yet", :gray)
    }
  }

  replay = if tour.record.best(tour.chosen) is none { "" } else { "   r replay the best" }
  canvas.write_centered(22, "up/down choose   Enter or Space new keynote{replay}   q quit", :gold)
}
