// Draws what's above and below the stage: the count of sheets, a close-up of the ribbon and advice.
import ./game { Game, News, tick_time }
import ./paper { Outcome }
import ./picture { Ink, Picture }
import ./suspicion { Level, is_noticeable }
import ./tearing { Strength, too_close }

const close_up_row = 20
const advice_row = 22

pub fn draw(edit canvas: Picture, game: Game) {
  paper = game.paper
  canvas.write(
    1,
    0,
    "Shoe {paper.ribbon.size}  Floor {paper.loose()}  Pocket {paper.pocketed}",
    :white,
  )
  draw_clock(edit canvas, game.venue.talk_time - game.now)
  draw_meter(edit canvas, game.suspicion)
  draw_close_up(edit canvas, game)

  (advice, ink) = advice_for(game)
  canvas.write_centered(advice_row, advice, ink)
}

fn draw_clock(edit canvas: Picture, ticks_left: Int) {
  seconds = (tick_time * ticks_left).ms().ceil_div(1000)
  ink: Ink = if seconds <= 15 { :red } else { :gold }
  canvas.write(31, 0, "Photo {seconds / 60}:{(seconds % 60).zero_pad(2)}", ink)
}

fn draw_meter(edit canvas: Picture, level: Level) {
  ink: Ink = if level < 35 { :green } else if level < 70 { :gold } else { :red }
  canvas.write(44, 0, "Suspicion {"░".repeat(20)} {level}%", :gray)
  canvas.write(54, 0, "█".repeat(level.ceil_div(5)), ink)
}

// A perforation is drawn as a notch, which is deeper where it's weaker.
table notch(strength: Strength) -> Str {
  3    => "▁"
  4    => "▂"
  5    => "▃"
  6    => "▅"
  7    => "▆"
  else => "▇"
}

table outcome_ink(outcome: Outcome) -> Ink {
  :tug          => :red
  :tear(sheets) => if is_noticeable(sheets) { :red } else { :green }
}

// The ribbon laid out straight, with the sheets that would come away in color.
fn draw_close_up(edit canvas: Picture, game: Game) {
  canvas.write(3, close_up_row, "shoe ▄▄█", :clay)
  perforations = game.paper.perforations()
  forecast = game.forecast()
  for index in 0..perforations.size {
    is_affected = match forecast {
      some(:tear(sheets)) => index >= perforations.size - sheets
      some(:tug) => index < too_close
      none => false
    }

    ink = if is_affected and forecast is some(outcome) { outcome_ink(outcome) } else { Ink.white }
    left = 11 + index * 3
    canvas.write(left, close_up_row, "{notch(tearing.strength(perforations, index))}██", ink)
    if game.sheet_underfoot() == index { canvas.write(left + 1, close_up_row + 1, "▲ you", :crew) }
  }
}

fn sheets_text(count: Int) -> Text { count.with_noun("sheet", "sheets") }

// Returns whatever is most urgent.
fn advice_for(game: Game) -> (Text, Ink) {
  // He's still on the ribbon after a tug, and needs to hear of that first.
  if game.news is some(:tugged) { return report(:tugged) }
  if game.witness(game.stagehand.at) is some(watcher) and game.forecast() is none {
    return ("The {watcher.kind().name} can see you! Get out of the light.", :red)
  }

  if game.forecast() is some(outcome) {
    what = match outcome {
      :tug => "too close! It will tug his shoe."
      :tear(sheets) if is_noticeable(sheets) => "{sheets} sheets will tear off. That's too big!"
      :tear(_) if game.listening_left > 0 => {
        return ("Not yet! He's still listening after that last rip.", :gold)
      }
      :tear(sheets) => "{sheets_text(sheets)} will tear off when he walks."
    }

    lead = if game.stagehand.is_pinning { "Pinned" } else { "Space pins it here" }
    return ("{lead}: {what}", outcome_ink(outcome))
  }

  if game.news is some(news) { return report(news) }
  if game.has_litter_in_view() {
    who = if game.venue.has_audience { "People are" } else { "He's" }
    return ("{who} staring at that big piece. Fetch it!", :red)
  }

  if game.paper.loose() > 0 { return ("Walk onto a loose piece to pocket it.", :gold) }
  ("Creep onto the ribbon, near its far end.", :tissue)
}

fn report(news: News) -> (Text, Ink) {
  match news {
    :missed => ("There's no ribbon under your foot.", :tissue)
    :tugged => ("You tugged his shoe! Hide!", :red)
    :tore_too_soon => ("Another rip so soon? He heard that. Hide!", :red)
    :tore(sheets) if is_noticeable(sheets) =>
      ("RRRIP! Everyone heard those {sheets} sheets go. Hide!", :red)
    :tore(sheets) => ("rrip. Off goes a piece of {sheets_text(sheets)}. After it!", :green)
    :pocketed(sheets) => ("You pocket {sheets_text(sheets)}.", :green)
  }
}
