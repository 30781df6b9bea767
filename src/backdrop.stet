// Draws the wall behind the speaker, which is the same on the stage and in the photograph.
import ./picture { Ink, Picture }
import ./venue { Venue }

// A pattern that's four columns wide, with its ink and its background.
table tile(venue: Venue) -> (Str, Ink, Ink) {
  :rehearsal   => ("┬─┴─", :mortar, :concrete)
  :town_hall   => ("║   ", :leaf, :baize)
  :trade_fair  => (`\/\/`, :truss, :plum)
  :flow_summit => ("▌ ▐ ", :fold, :curtain)
}

pub fn draw(edit canvas: Picture, venue: Venue, left: Int, top: Int, width: Size, height: Size) {
  (pattern, ink, background) = tile(venue)
  for row in top..top + height {
    canvas.write(left, row, pattern.repeat(width / 4), ink, background)
  }
}
