// Words and figures that more than one screen shows.
import ./venue { Venue }

// Shows a number of ticks to a tenth of a second, as in 2:09.9.
pub fn time_text(ticks: Size) -> Text {
  "{ticks / 600}:{(ticks / 10 % 60).zero_pad(2)}.{ticks % 10}"
}

pub fn stars_text(stars: Size) -> Text { "{"★ ".repeat(stars)}{"☆ ".repeat(3 - stars)}" }

pub fn watchers_in_words(venue: Venue) -> Text {
  var names: List<Text> = ["speaker"]
  if venue.has_audience { names.push("audience") }
  if venue.has_camera { names.push("camera") }
  names.join(", ")
}
