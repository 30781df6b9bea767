// Someone who plays the game in a Session, which runs the view with no terminal.
import colors { ColorSupport }
import extra/term_ui as ui
import extra/tui { Frame }
import ../app { App, Talk }
import ../game { Game, tick_time }
import ../record { Record, earned }
import ../tour { Tour }
import ../venue { Venue }
import ../view
import ./cells { Cell }

pub data Player { app: App, session: ui.Session = ui.Session.new((80, 24)) }

// Ways to start

pub fn at_briefing(seed: u32 = 1, venue: Venue = :flow_summit) -> Player {
  Player { app: App.practice(seed, venue) }
}

// The talk has just begun.
pub fn practicing(seed: u32 = 1, venue: Venue = :flow_summit) -> Player {
  var player = at_briefing(seed, venue)
  player.press(" ")
  player
}

pub fn touring(record: Record, path: Path = "record") -> Player {
  Player { app: :choosing(Tour.new(record, path)) }
}

// A record with a win in each of the first few venues, on seeds 40, 41 and so on.
pub fn with_stars(venues: Size) -> Record {
  var record = Record.new()
  for index, venue in Venue.all[..venues] {
    _ = record.offer(venue, earned(20, 905, 33, seed: u32(40 + index)))
  }

  record
}

// A record with one star in this venue, and nothing else.
pub fn with_one_star_in(venue: Venue) -> Record {
  var record = Record.new()
  _ = record.offer(venue, earned(15, 1800, 9))
  record
}

pub type Screen = briefing | talk | pause | photograph | too_small | tour | pause_on_tour

pub fn looking_at(screen: Screen) -> Player {
  var player = if screen is :briefing { at_briefing() } else { practicing() }
  match screen {
    :briefing | :talk => {}
    :pause => player.press("p")
    :photograph => player.stand_to_the_end()
    :too_small => player.session.resize((79, 24))
    :tour => player = touring(with_stars(2))
    :pause_on_tour => {
      player = touring(with_stars(2))
      player.press("wr p")
    }
  }

  _ = player.screen()
  player
}

// Playing

pub const up_arrow = "\x1b[A"
pub const down_arrow = "\x1b[B"

pub fn Player.press(edit self, keys: Str) {
  @session.send_keys(keys)
  _ = @screen()
}

pub fn Player.wait(edit self, ticks: Int) {
  for _ in 0..ticks {
    @session.advance(tick_time)
    _ = @screen()
  }
}

pub fn Player.walk(edit self, keys: Str) {
  for key in keys.chars {
    @press("{key}")
    @wait(1)
  }
}

// Presses nothing until the photograph is up.
pub fn Player.stand_to_the_end(edit self) {
  while @game().ending() is none { @game().tick() }
  _ = @screen()
}

// Reading the screen

pub fn Player.frame(edit self, palette: ColorSupport = :ansi256) -> Frame {
  @session.render((edit provider) => with ui.View = edit provider { view.show(edit @app, palette) })
}

pub fn Player.screen(edit self) -> Text { @frame().text() }

pub fn Player.line(edit self, row: Int) -> Text { @screen().lines()[row].trim() }

pub fn Player.advice(edit self) -> Text { @line(22) }

// The color and the background of the first character of `text`, which has to be on the screen.
pub fn Player.look_of(edit self, text: Str) -> Cell {
  screen = cells.of_frame(@frame())
  for row in 0..24 {
    if screen.legible(row).cut_text(text) is (before, some(_)) {
      return screen.at(before.char_count(), row)
    }
  }

  panic("the screen doesn't show {text}")
}

// The lines of the tour screen that list the venues, with single spaces.
pub fn Player.itinerary(edit self) -> List<Text> {
  lines = @screen().lines()[6..22].map(line => line.cut_text("Watching").0.words().list().join(" "))
  lines.filter(line => not line.is_empty())
}

pub fn Player.chosen(edit self) -> Text {
  @itinerary().first_where(line => line.starts_with(">")) else panic("nothing is chosen")
}

// Looking behind the screen

// There's none on the tour screen.
pub fn Player.talk(self) -> edit Talk? {
  match edit @app {
    :choosing(_) => none
    :briefing(talk) | :playing(talk) | :paused(talk) | :photograph(talk, _, _) => talk
  }
}

pub fn Player.game(self) -> edit Game { (@talk() else panic("there's no talk")).game }

pub fn Player.seed(self) -> u32 { @talk()?.seed else panic("there's no talk") }
