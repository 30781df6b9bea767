// Which screen is shown, and what each key does.
import colors { ColorSupport }
import extra/term_ui as ui
import extra/tui { Key }
import ./app { App, Talk, random_seed }
import ./briefing
import ./dashboard
import ./game { tick_time }
import ./itinerary
import ./photograph
import ./picture { Picture }
import ./scene
import ./stage { Direction }
import ./tour { Tour }

table keys_for(direction: Direction) -> [Key; 3] {
  :left      => [:left, :char('a'), :char('h')]
  :right     => [:right, :char('d'), :char('l')]
  :upstage   => [:up, :char('w'), :char('k')]
  :downstage => [:down, :char('s'), :char('j')]
}

// A small letter stands for its capital too, so that Caps Lock makes no difference.
fn is_pressed(key: Key) -> Bool {
  ui.is_pressed(key) or (key is :char(letter) and ui.is_pressed(:char(letter.upper_ascii())))
}

fn is_direction_pressed(direction: Direction) -> Bool {
  keys_for(direction).any(key => is_pressed(key))
}

// This runs again after every key or timer, so the state changes only inside a handler.
pub fn show(edit app: App, palette: ColorSupport) {
  ui.with_size((columns, rows) => {
    if columns < picture.columns or rows < picture.rows {
      // There's no timer here, so the talk waits until it can be seen.
      ui.text("Make the terminal at least {picture.columns} by {picture.rows}, or press q to quit.")
      if is_pressed(:char('q')) { ui.quit() }
    } else {
      handle_events(edit app)
      ui.canvas((edit frame) => picture_of(app).paint(edit frame, palette))
    }
  })
}

// Each screen takes its own keys, and returns the screen that they lead to, if any.
fn handle_events(edit app: App) {
  if app is not :playing(_) and is_pressed(:char('q')) { ui.quit() }
  next = match edit app {
    :choosing(tour) => choose_venue(edit tour)
    :briefing(talk) => read_instructions(talk)
    :playing(talk) => play(edit talk)
    :paused(talk) => if is_pressed(:escape) { :playing(talk) } else { read_instructions(talk) }
    :photograph(talk, _, _) => look_at_photograph(talk)
  }

  if next is some(screen) { app = screen }
}

fn choose_venue(edit tour: Tour) -> App? {
  if is_direction_pressed(:upstage) { tour.choose_earlier() }
  if is_direction_pressed(:downstage) { tour.choose_later() }
  if is_pressed(:enter) or is_pressed(:char(' ')) {
    return :briefing(Talk.new(random_seed(), tour.chosen, tour))
  }

  if tour.record.best(tour.chosen) is some(best) and is_pressed(:char('r')) {
    return :briefing(Talk.new(best.seed, tour.chosen, tour))
  }

  none
}

fn read_instructions(talk: Talk) -> App? {
  if is_pressed(:char(' ')) or is_pressed(:enter) or is_pressed(:char('p')) {
    return :playing(talk)
  }

  if is_pressed(:char('t')) and talk.tour is some(tour) { return :choosing(tour) }
  none
}

fn play(edit talk: Talk) -> App? {
  for direction in Direction.all {
    if is_direction_pressed(direction) { talk.game.creep(direction) }
  }

  if is_pressed(:char(' ')) { talk.game.pin() }
  if is_pressed(:char('c')) { talk.game.cue() }
  if ui.every("tick", tick_time) { talk.game.tick() }

  // A step can end the talk too. Its result counts before the photograph is drawn.
  if talk.game.ending() is some(ending) { return talk.finish(ending) }

  // q is next to w and a, so a slip of the finger mustn't end the talk.
  if is_pressed(:char('p')) or is_pressed(:char('q')) or is_pressed(:escape) {
    return :paused(talk)
  }

  none
}

// These aren't keys of the game, so one that's still held can't dismiss the photograph.
fn look_at_photograph(talk: Talk) -> App? {
  if is_pressed(:enter) {
    return if talk.tour is some(tour) { :choosing(tour) } else { :playing(talk.next_keynote()) }
  }

  if is_pressed(:char('r')) { return :playing(talk.retry()) }
  none
}

fn ways_out(talk: Talk) -> Str {
  if talk.tour is none { "q quit" } else { "t tour   q quit" }
}

fn picture_of(app: App) -> Picture {
  var canvas = Picture.new()
  match app {
    :choosing(tour) => itinerary.draw(edit canvas, tour)
    :briefing(talk) => briefing.draw(edit canvas, talk.game.venue, "Space start   {ways_out(talk)}")
    :paused(talk) =>
      briefing.draw(edit canvas, talk.game.venue, "Paused.   Space carry on   {ways_out(talk)}")
    :playing(talk) => {
      scene.draw(edit canvas, talk.game)
      dashboard.draw(edit canvas, talk.game)
      canvas.write_centered(
        23,
        "arrows/WASD creep   Space pin   c cue him   p or q pause and help",
        :gray,
      )
    }
    :photograph(talk, ending, verdict) => {
      photograph.draw(edit canvas, talk.game, ending)
      if verdict is some(news) { photograph.draw_verdict(edit canvas, news) }
      next = if talk.tour is none { "next keynote" } else { "back to the tour" }
      canvas.write_centered(
        23,
        "Enter {next}   r retry this one (seed {talk.seed})   q quit",
        :gray,
      )
    }
  }

  canvas
}
