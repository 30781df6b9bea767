// Which screen is shown, and what each key does.
import colors { ColorSupport }
import extra/term_ui as ui
import extra/tui { Key }
import ./app { App, random_seed }
import ./briefing
import ./dashboard
import ./game { tick_time }
import ./itinerary
import ./photograph
import ./picture { Picture }
import ./scene
import ./stage { Direction }

table keys_for(direction: Direction) -> [Key; 3] {
  :left      => [:left, :char('a'), :char('h')]
  :right     => [:right, :char('d'), :char('l')]
  :upstage   => [:up, :char('w'), :char('k')]
  :downstage => [:down, :char('s'), :char('j')]
}

// A small letter stands for its capital too, so that Caps Lock makes no difference.
fn is_pressed(key: Key) -> Bool {
  ui.is_pressed(key) or (key is :char(letter) and ui.is_pressed(:char(letter.upper_ascii())))
}

fn is_direction_pressed(direction: Direction) -> Bool {
  keys_for(direction).any(key => is_pressed(key))
}

// This runs again after every key or timer, so the state changes only inside a handler.
pub fn show(edit app: App, palette: ColorSupport) {
  ui.with_size((columns, rows) => {
    if columns < picture.columns or rows < picture.rows {
      // There's no timer here, so the talk waits until it can be seen.
      ui.text("Make the terminal at least {picture.columns} by {picture.rows}, or press q to quit.")
      if is_pressed(:char('q')) { ui.quit() }
    } else {
      handle_events(edit app)
      ui.canvas((edit frame) => picture_of(app).paint(edit frame, palette))
    }
  })
}

fn handle_events(edit app: App) {
  if app.mode is :playing and app.game.ending() is none { return play(edit app) }

  if is_pressed(:char('q')) { ui.quit() }
  match app.mode {
    :choosing => choose_venue(edit app)
    :briefing | :paused => {
      if is_pressed(:char(' ')) or is_pressed(:enter) or is_pressed(:char('p')) { app.resume() }
      if app.mode is :paused and is_pressed(:escape) { app.resume() }
      if is_pressed(:char('t')) { app.return_to_tour() }
    }
    :playing => {
      // These aren't keys of the game, so one that's still held can't dismiss the photograph.
      if is_pressed(:enter) {
        if app.tour is none { app.next_keynote() } else { app.return_to_tour() }
      }

      if is_pressed(:char('r')) { app.retry() }
    }
  }
}

fn choose_venue(edit app: App) {
  edit tour = app.tour else panic("only a tour has this screen")
  if is_direction_pressed(:upstage) { tour.choose_earlier() }
  if is_direction_pressed(:downstage) { tour.choose_later() }

  (venue, best) = (tour.chosen, tour.record.best(tour.chosen))
  if is_pressed(:enter) or is_pressed(:char(' ')) { app.brief(random_seed(), venue) }
  if best is some(score) and is_pressed(:char('r')) { app.brief(score.seed, venue) }
}

fn play(edit app: App) {
  for direction in Direction.all {
    if is_direction_pressed(direction) { app.game.creep(direction) }
  }

  if is_pressed(:char(' ')) { app.game.pin() }
  if is_pressed(:char('c')) { app.game.cue() }

  // q is next to w and a, so a slip of the finger mustn't end the talk.
  if is_pressed(:char('p')) or is_pressed(:char('q')) or is_pressed(:escape) { app.pause() }
  if ui.every("tick", tick_time) { app.game.tick() }

  // A step can end the talk too. Its result counts before the photograph is drawn.
  if app.game.ending() is not none { app.finish_talk() }
}

fn picture_of(app: App) -> Picture {
  var canvas = Picture.new()
  ways_out = if app.tour is none { "q quit" } else { "t tour   q quit" }
  match (app.mode, app.game.ending()) {
    (:choosing, _) =>
      itinerary.draw(edit canvas, app.tour else panic("only a tour has this screen"))
    (:briefing, _) => briefing.draw(edit canvas, app.game.venue, "Space start   {ways_out}")
    (:paused, _) =>
      briefing.draw(edit canvas, app.game.venue, "Paused.   Space carry on   {ways_out}")
    (:playing, none) => {
      scene.draw(edit canvas, app.game)
      dashboard.draw(edit canvas, app.game)
      canvas.write_centered(
        23,
        "arrows/WASD creep   Space pin   c cue him   p or q pause and help",
        :gray,
      )
    }
    (:playing, some(ending)) => {
      photograph.draw(edit canvas, app.game, ending)
      if app.tour is some(tour) { photograph.draw_verdict(edit canvas, tour.verdict) }
      next = if app.tour is none { "next keynote" } else { "back to the tour" }
      canvas.write_centered(23, "Enter {next}   r retry this one (seed {app.seed})   q quit", :gray)
    }
  }

  canvas
}
