// What the screen shows, and what each key does.
import extra/term_ui as ui
import extra/tui { Key }
import ./dashboard
import ./game { Game, tick_time }
import ./photograph
import ./picture { Picture }
import ./scene
import ./stage { Direction }

table keys_for(direction: Direction) -> [Key; 3] {
  :left      => [:left, :char('a'), :char('h')]
  :right     => [:right, :char('d'), :char('l')]
  :upstage   => [:up, :char('w'), :char('k')]
  :downstage => [:down, :char('s'), :char('j')]
}

// This runs again after every key or timer, so the state changes only inside a handler.
pub fn show(edit game: Game) {
  for direction in Direction.all {
    for key in keys_for(direction) {
      if ui.is_pressed(key) { game.creep(direction) }
    }
  }

  if ui.is_pressed(:char(' ')) { game.pin() }
  if ui.every("tick", tick_time) { game.tick() }
  if ui.is_pressed(:char('q')) { ui.quit() }

  ui.canvas((edit frame) => {
    var canvas = Picture.new()
    if game.ending() is some(ending) {
      photograph.draw(edit canvas, game, ending)
    } else {
      scene.draw(edit canvas, game)
      dashboard.draw(edit canvas, game)
    }

    canvas.paint(edit frame)
  })
}
