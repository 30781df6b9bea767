import colors { ColorSupport }
import io
import system { FakeDisk }
import extra/tui { Color, Frame }
import ./helpers/cells { Cells, gold, green, red }
import ./game { Game, about_to_end, after_tears, hide_stagehand, startled_from, watched_from }
import ./helpers/player {
  Player, Screen, at_briefing, down_arrow, looking_at, practicing, touring, up_arrow,
  with_one_star_in, with_stars,
}
import ./record { Record, earned }
import ./record_file
import ./speaker { entrance }
import ./stage { Spot }
import ./tour { Tour }
import ./venue { Venue }

with Fs, Disk, FileInfo, FileControl = FakeDisk.new()

test "the arrows, WASD and HJKL all move the stagehand" {
  var player = practicing()
  (right, up) = each(("\x1b[C", "\x1b[A"), ("d", "w"), ("l", "k"))
  player.press(right)
  player.press(up)
  player.wait(1)
  expect player.game().stagehand.at == Spot { x: 5, y: 7 }
  expect player.screen().lines()[11].contains("(••)")
}

test "the speaker has walked on trailing twenty sheets" {
  var player = practicing()
  expect player.screen().lines()[11].contains(" {"▇▇".repeat(19)}▒▒▌▐")  // The first is lit.
}

test "the screen says what a pin will do, and then it does that" {
  var player = practicing()
  player.walk("wwa")
  expect player.screen().contains("Space pins it here: 1 sheet will tear off")
  player.press(" ")
  expect player.screen().contains("Pinned: 1 sheet")
  player.wait(50)
  expect player.screen().contains("Shoe 19  Floor 1  Pocket 0")
}

test "the floor is marked just where someone can see it" {
  var player = practicing()
  for _ in 0..6 {
    player.wait(25)
    row = player.screen().lines()[5].pad_end(80).char_list()
    for x in 0..40 {
      // The speaker's body may be in the way.
      if (x - player.game().speaker.at.x).abs() > 1 {
        expect (row[x * 2] == '·') == (player.game().witness(Spot { x, y: 0 }) is not none)
      }
    }
  }
}

test "the talk ends with the photograph" {
  var player = practicing()
  expect player.screen().contains("Photo 2:00")
  player.wait(10)
  expect player.screen().contains("Photo 1:59")

  // He stands where he is until he's caught.
  player.stand_to_the_end()
  expect player.screen().contains("STAGEHAND STEALS THE SHOW")
  expect player.screen().contains("20 on the shoe, 0 on the floor, 0 in your pocket")
}

test "the talk doesn't begin until the briefing has been read" {
  var player = at_briefing()
  player.wait(20)
  expect player.screen().contains("You are the stagehand") and player.game().now == 0
}

test "a pause stops the talk and the stagehand" {
  var player = practicing()
  player.press("p")
  player.walk("ddd")
  expect player.screen().contains("Paused")
  expect player.game().now == 0 and player.game().stagehand.at.x == 4
  player.press(" ")
  player.wait(3)
  expect player.game().now == 3
}

test "the talk waits while the terminal is too small" {
  var player = practicing()
  player.session.resize(each((79, 24), (80, 23)))
  expect player.screen().contains("at least 80 by 24")
  player.wait(5)
  expect player.game().now == 0
  player.session.resize((120, 40))
  expect player.screen().contains("Shoe 20")
  player.wait(2)
  expect player.game().now == 2
}

test "the photograph stays up until Enter or r starts another talk" {
  (key, seed) = each(("\r", 2), ("r", 1))
  var player = practicing()
  player.stand_to_the_end()
  player.press(" wasdp")
  expect player.screen().contains("(seed 1)")
  player.press(key)
  expect player.seed() == seed and player.screen().contains("Photo 2:00")
}

test "a screen of any size can be drawn, and q gets out of it" (columns: u8, rows: u8) {
  var player = practicing()
  player.session.resize((Int(columns), Int(rows)))
  player.press("q")
  if columns >= 80 and rows >= 24 {
    expect player.app is :paused(_) and not player.session.has_quit()
    player.press("q")
  }

  expect player.session.has_quit()
}

test "the keys for left and down move the stagehand too" {
  var player = practicing()
  (left, down) = each(("\x1b[D", "\x1b[B"), ("a", "s"), ("h", "j"))
  player.press(left)
  player.press(down)
  player.wait(1)
  expect player.game().stagehand.at == Spot { x: 3, y: 9 }
}

test "Esc pauses too, and ends a pause" {
  var player = practicing()
  player.press("\x1b")
  player.wait(5)
  expect player.screen().contains("Paused")
  player.press("\x1b")
  player.wait(5)
  expect player.game().now == 5
}

test "Esc doesn't start the talk from the briefing" {
  var player = at_briefing()
  player.press("\x1b")
  expect player.app is :briefing(_)
}

// The tests of the scene and the photograph say what these hold. Here, nothing may cover them.
test "the terminal gets the stage and the photograph just as they were drawn" {
  var player = practicing(), stage_alone = Picture.new(), photo_alone = Picture.new()
  player.game() = after_tears([(0, false), (2, true), (1, false), (4, false)])
  scene.draw(edit stage_alone, player.game())
  expect cells.of_frame(player.frame()).rows[1..20] == cells.of(stage_alone).rows[1..20]

  player.stand_to_the_end()
  photograph.draw(edit photo_alone, player.game(), player.game().ending() else panic("it's over"))
  expect cells.of_frame(player.frame()).rows[..22] == cells.of(photo_alone).rows[..22]
}

test "the briefing shows each watcher's color beside his name" {
  var player = at_briefing()
  (name, color) = each(("the speaker", 131), ("the audience", 101), ("the camera", 24))
  screen = cells.of_frame(player.frame())
  (before, _) = screen.legible(17).cut_text(name)
  expect screen.at(before.char_count() - 2, 17).background == :numbered(u8(color))
}

test "the briefing gives the venue's name, watchers and length, and the clock starts there" {
  (venue, heading, length, clock) = each(
    (Venue.rehearsal, "Rehearsal. Watching: speaker.", "three", "3:00"),
    (:town_hall, "Town Hall. Watching: speaker, audience.", "three", "3:00"),
    (:trade_fair, "Trade Fair. Watching: speaker, audience, camera.", "two and a half", "2:30"),
    (:flow_summit, "Flow Summit. Watching: speaker, audience, camera.", "two", "2:00"),
  )
  var player = at_briefing(1, venue)
  screen = player.screen()
  expect screen.contains(heading) and screen.contains("The photograph is in {length} minutes.")
  for name in ["audience", "camera"] { expect screen.contains(name) == heading.contains(name) }
  player.press(" ")
  expect player.screen().contains("Photo {clock}")
}

test "the briefing shows what lit paper looks like" {
  var player = at_briefing(1, each(Venue.all))
  expect player.screen().lines()[18].words().list().join(" ")
    == "▒▒▒▒ lit ribbon ▓░▓░ lit loose piece ▇▇▆▄ both in the dark"
}

test "the briefing explains the arrow" {
  var player = at_briefing()
  expect player.screen().contains("warns of each turn: ←, →, ↑ upstage or ↓ the audience.")
}

test "holding Space through a big rip doesn't wipe out the warning to hide" {
  var player = practicing()
  player.walk("wwddd")
  while player.game().paper.pieces.is_empty() { player.walk(" ") }
  player.walk(" ")
  expect player.advice() == "RRRIP! Everyone heard those 6 sheets go. Hide!"
}

test "Caps Lock doesn't turn off creeping, pausing or quitting" {
  var player = practicing(7)
  player.walk("D")
  expect player.game().stagehand.at == Spot { x: 5, y: 8 }
  player.press("P")
  expect player.screen().contains("Paused")
  player.press("Q")
  expect player.session.has_quit()
}

test "q only pauses in mid-talk, and quits on any other screen" {
  screen = each(Screen.all)
  var player = looking_at(screen)
  player.press("q")
  expect player.session.has_quit() == (screen is not :talk)
  if screen is :talk { expect player.screen().contains("Paused") }
}

test "every letter does the same in either case, on every screen" {
  (screen, letter) = (each(Screen.all), each("abcdefghijklmnopqrstuvwxyz".char_list()))
  var small = looking_at(screen), capital = looking_at(screen)
  small.walk("{letter}")
  capital.walk("{letter.upper_ascii()}")
  expect capital.session.has_quit() == small.session.has_quit()
  expect capital.talk()?.game.stagehand == small.talk()?.game.stagehand
  expect capital.screen() == small.screen()
}

test "capitals creep, pause, carry on and retry" {
  var player = practicing(7)
  for index, key in each("DWAS", "LKHJ").char_list() {
    player.press("{key}")
    (x, y) = [(5, 8), (5, 7), (4, 7), (4, 8)][index]
    expect player.game().stagehand.at == Spot { x, y }
    player.session.advance(250ms)
    _ = player.screen()
  }

  player.press("P")
  expect player.app is :paused(_)
  player.press("P")
  expect player.app is :playing(_)

  player.stand_to_the_end()
  player.press("R")
  expect player.seed() == 7 and player.screen().contains("Photo 2:00")
}

// What tells one keynote from another: the close-up's notches, the speaker's place and the way that
// he faces at each tick, and the seed under the photograph.
data Keynote { notches: Text, route: List<(Spot, Direction)>, seed_shown: Int? }

fn Player.watch_to_the_end(edit self) -> Keynote {
  notches: Text = @screen().lines()[20]
  var route = List<(Spot, Direction)>()
  while @game().ending() is none {
    route.push((@game().speaker.at, @game().speaker.facing()))
    @game().tick()
  }

  screen = @screen()
  (_, some(rest)) = screen.cut_text("(seed ") else panic("the photograph names no seed")
  Keynote { notches, route, seed_shown: rest.cut(')').0.to_int() }
}

fn keynote_of(seed: u32) -> Keynote {
  var player = practicing(seed)
  player.watch_to_the_end()
}

fn expect_retry_and_next(seed: u32, next_seed: u32) {
  var player = practicing(seed)
  first = player.watch_to_the_end()
  expect first.seed_shown == Int(seed)
  player.press("r")
  expect player.watch_to_the_end() == first

  player.press("\r")
  next = player.watch_to_the_end()
  expect next == keynote_of(next_seed) and next.seed_shown == Int(next_seed)
  expect next.notches != first.notches
  player.press("r")
  expect player.watch_to_the_end() == next
}

test "r plays the same keynote and Enter the next, and each photograph names the seed played" {
  (seed, next_seed) = each((1, 2), (7, 8), (4_294_967_295, 0))
  expect_retry_and_next(u32(seed), u32(next_seed))
}

// Plays on until `is_time`, pressing `key` at each of the ticks in `cues`, and returns the time.
fn Player.time_of(edit self, cues: [Int], is_time: fn(Game) -> Bool, key: Str = "c") -> Int {
  while not is_time(@game()) {
    expect @game().ending() is none
    if cues.has(@game().now) { @press(key) }
    @wait(1)
  }

  @game().now
}

test "the briefing and the line of keys tell of c, in full" {
  var player = at_briefing(1, each(Venue.all))
  expect player.screen()
    .contains("Cue him with c to cut his talking or his slide short, and walk on.")
  expect player.screen().contains("You can be seen only where the floor is lit:")
  player.press(" ")
  expect player.line(23) == "arrows/WASD creep   Space pin   c cue him   p or q pause and help"
}

test "c cuts his opening remarks short at no cost, and holding it down does no more" {
  (key, presses, step, stop) = each(("c", 0, 55, 105), ("c", 1, 15, 65), ("C", 21, 15, 65))
  cues = List.filled_by(presses, index => 10 + index)
  var player = practicing(3, :rehearsal)
  expect player.time_of(cues, game => game.speaker.at != entrance, key) == step
  expect player.game().speaker.at == Spot { x: 23, y: 7 }
  expect player.time_of(cues, game => game.speaker.pose is :hesitating(_), key) == stop
  expect player.game().speaker.at == Game.new(3, :rehearsal).speaker.mark
  expect player.screen().contains("??") and player.screen().contains(" 0%")
}

test "c leaves my foot on the ribbon, which tears as the advice said" {
  var player = practicing(3, :rehearsal)
  player.press("w ")
  player.wait(10)
  player.press("c")
  player.wait(4)
  expect player.screen().contains("Pinned: 3 sheets will tear off")
  player.wait(1)
  expect player.screen().contains("Shoe 17  Floor 3") and player.screen().contains(" 0%")
}

test "c does nothing while he walks, hesitates or looks round, and isn't saved up" {
  var cued = practicing(3, :rehearsal), uncued = practicing(3, :rehearsal)
  for now in 0..240 {
    if now is 70 | 110 | 120 { cued.press("c") }
    expect cued.screen() == uncued.screen()
    speaker = cued.game().speaker
    if now is 128 | 129 { expect (speaker.facing() == :upstage) == (now == 129) }
    expect (speaker.pose is :presenting) == (209 <= now < 231)
    cued.wait(1)
    uncued.wait(1)
  }
}

test "c cuts a slide short, but the audience still reads it for six seconds" {
  (presses, step) = each((0, 121), (1, 105))
  cues = List.filled(presses, 100)
  var player = practicing(12, :town_hall)
  expect player.time_of([], game => game.speaker.pose is :presenting) == 95
  mark = player.game().speaker.at
  for now in 95..=155 {
    game = player.game()
    expect game.watchers().has(:audience(game.speaker.at.x)) == (now == 155)
    if now <= step {
      expect game.speaker.at == Spot { x: mark.x, y: mark.y - Int(now == step) }
    }

    if cues.has(now) { player.press("c") }
    player.wait(1)
  }
}

test "c cuts his talking short, but doesn't hurry the camera or the clock" {
  var cued = practicing(), uncued = practicing()
  expect cued.time_of([], game => game.speaker.at != entrance and game.speaker.pose is :talking)
    == 86
  mark = cued.game().speaker.at
  expect cued.time_of([90], game => game.speaker.at != mark) == 93
  expect cued.game().speaker.at == Spot { x: mark.x, y: mark.y + 1 }

  cued.wait(7)
  uncued.wait(100)
  expect cued.game().camera() == uncued.game().camera()
  expect cued.screen().contains("Photo 1:50")
  expect uncued.time_of([], game => game.speaker.at != mark) == 115
}

test "c at the briefing or in a pause neither starts the talk nor cues him" {
  var player = at_briefing(3, :rehearsal)
  player.press("c")
  expect player.app is :briefing(_)
  player.press(" ")
  player.wait(10)
  player.press("pc")
  expect player.app is :paused(_)
  player.press(" ")
  expect player.time_of([], game => game.speaker.at != entrance) == 55
}

test "c does nothing on any other screen" {
  var player = looking_at(each(Screen.all.filter(screen => screen is not :talk)))
  before = player.screen()
  player.walk("c")
  expect player.screen() == before and not player.session.has_quit()
}

// Has the talk end this way, and returns what its photograph announces.
fn Player.finish(edit self, sheets: Size, ticks: Size, suspicion: Int) -> Text {
  expect @screen().contains("Space pin")
  @game() = about_to_end(@game(), sheets, ticks, suspicion)
  @wait(1)
  expect @screen().contains("{sheets} in your pocket. Suspicion {suspicion}%.")
  @line(22)
}

test "the tour screen lists each venue, open or locked, with its best result" {
  var player = touring(with_stars(2))
  expect player.itinerary() == [
    "1 Rehearsal open",
    "★ ★ ☆ 20 sheets 1:30.5 33% suspicion seed 40",
    "2 Town Hall open",
    "★ ★ ☆ 20 sheets 1:30.5 33% suspicion seed 41",
    "> 3 Trade Fair open",
    "No result yet",
    "4 Flow Summit locked",
    "No result yet",
  ]
}

test "the last open venue is chosen, and up and down stay among open ones without wrapping" {
  (stars, last) = each((0, 1), (1, 2), (2, 3), (3, 4), (4, 4))
  (earlier, later) = each((up_arrow, down_arrow), ("w", "s"), ("k", "j"))
  var player = touring(with_stars(stars))
  for presses in 0..6 {
    expect player.chosen().starts_with("> {max(last - presses, 1)}")
    player.press(earlier)
  }

  for presses in 0..6 {
    expect player.chosen().starts_with("> {min(1 + presses, last)}")
    player.press(later)
  }
}

test "Enter or Space briefs a new seed in the chosen venue, and r the best result's" {
  (key, seed) = each(("\r", 777), (" ", 777), ("r", 41))
  var player = touring(with_stars(2))
  if key != "r" { Random.below.answer_next(777) }
  player.press("{up_arrow}{key}")
  expect player.screen().contains("At the Town Hall.") and player.seed() == seed
  player.press("t")
  expect player.chosen() == "> 2 Town Hall open"
}

test "t does nothing in practice, or in mid-talk" {
  var player = looking_at(each(Screen.briefing, :talk, :pause, :photograph))
  var on_tour = touring(with_stars(0))
  before = player.screen()
  player.press("t")
  on_tour.press("  t")
  expect player.screen() == before and on_tour.screen().contains("Photo 3:00")
}

test "an abandoned talk earns nothing, however well it was going" {
  var player = touring(with_stars(0))
  afresh = player.screen()
  player.press("{down_arrow}r")
  expect player.screen() == afresh
  player.press("  ")
  player.game() = about_to_end(player.game(), 17, 1800, 0)
  player.press("pt")
  player.wait(5)
  expect player.screen() == afresh
}

test "a win counts when it's a step that ends the talk, and not a tick" {
  var player = touring(with_stars(0))
  player.press("  ")
  game = about_to_end(player.game(), 20, 901, 0)
  beside = game.stagehand.at.step(:downstage, game.venue) else panic("it's open")
  player.game() = watched_from(game, beside)
  player.press("w")
  expect player.screen().contains("A new best! The Town Hall is now open.")
}

test "the photograph announces each new best, and a venue only as it opens" {
  var player = touring(with_stars(0))
  player.press("  ")
  expect player.finish(14, 1800, 0) == ""
  player.press("r")
  expect player.finish(15, 1800, 0) == "A new best! The Town Hall is now open."
  player.press("\r")
  for seed, (sheets, ticks, suspicion, is_best) in [
    (17, 1800, 60, true),
    (20, 900, 21, true),
    (20, 1300, 20, true),
    (20, 600, 30, false),
    (20, 1300, 5, true),
    (20, 1300, 5, false),
    (20, 1299, 20, true),
  ] {
    before = player.itinerary()[1]
    Random.below.answer_next(seed)
    player.press("\r ")
    expect player.finish(sheets, ticks, suspicion) == if is_best { "A new best!" } else { "" }
    player.press("\r")
    after = player.itinerary()[1]
    expect if is_best { after.ends_with("seed {seed}") } else { after == before }
  }

  expect player.itinerary()[1] == "★ ★ ★ 20 sheets 2:09.9 20% suspicion seed 6"
  expect player.itinerary().has("3 Trade Fair locked")
}

// Starts a game on this file, as `--save` does.
fn saving_to(path: Path) -> Player { touring(record_file.load(path), path) }

test "a first star is saved by the time its photograph shows, and r plays that keynote again" {
  var player = saving_to("record")
  player.press("  ")
  (seed, opening) = (player.seed(), player.screen())
  expect player.finish(14, 1800, 0) == "" and Fs.files.is_empty()
  player.press("r")
  expect player.finish(15, 1800, 12) == "A new best! The Town Hall is now open."

  var restarted = saving_to("record")
  expect restarted.chosen() == "> 2 Town Hall open"
  expect restarted.itinerary()[1] == "★ ☆ ☆ 15 sheets 3:00.0 12% suspicion seed {seed}"
  restarted.press("{up_arrow}r ")
  expect restarted.seed() == seed and restarted.screen() == opening
}

test "two games on one record keep each other's results" {
  var earlier = saving_to("record")
  earlier.press("  ")
  _ = earlier.finish(15, 1800, 0)

  var first = saving_to("record"), second = saving_to("record")
  first.press("w  ")
  expect first.finish(20, 900, 0) == "A new best!"
  second.press("w  ")
  expect second.finish(20, 800, 50) == ""
  second.press("\rs  ")
  expect second.finish(16, 1800, 0) == "A new best! The Trade Fair is now open."

  var third = saving_to("record")
  listed = third.itinerary()
  expect listed[1].starts_with("★ ★ ★ 20 sheets") and listed[3].starts_with("★ ☆ ☆ 16 sheets")
  expect third.chosen() == "> 3 Trade Fair open"
}

test "a result that can't be saved says so, still counts, and is saved at a later photograph" {
  io.make_folders("saves")
  _ = record_file.improve("saves/record", with_stars(1))
  var player = saving_to("saves/record")
  player.press("  ")
  io.rename("saves", "elsewhere")
  io.save("saves", "a plain file")
  expect player.finish(15, 1800, 0)
    == "A new best! The Trade Fair is now open. Your record wasn't saved."
  player.press("\r")
  expect player.itinerary()[3].starts_with("★ ☆ ☆ 15 sheets")
    and player.itinerary()[4] == "3 Trade Fair open"

  io.remove("saves")
  io.rename("elsewhere", "saves")
  player.press("  ")
  expect player.finish(14, 1800, 0) == ""
  expect record_file.load("saves/record").best(:town_hall)?.sheets == 15
}

fn Player.seen_in(edit self, palette: ColorSupport) -> Cells {
  cells.on_terminal(@frame(palette), palette)
}

// Every character can be read in 256 colors, and none loses its contrast in 16.
fn Player.expect_legible(edit self) {
  (rich, basic) = (@seen_in(:ansi256), @seen_in(:ansi16))
  for row, line in rich.rows {
    for column, cell in line {
      if cell.glyph != ' ' {
        same = basic.at(column, row)
        expect cell.is_legible() and same.glyph == cell.glyph
        expect (same.color == same.background) == (cell.color == cell.background)
      }
    }
  }
}

test "in 16 colors as in 256, everything on each screen differs from what's behind it" {
  var player = looking_at(each(Screen.all.filter(screen => screen is not :too_small)))
  player.expect_legible()
}

test "in 16 colors as in 256, everything on the stage differs from what's behind it" (
  seed: u32,
  venue: Venue,
  ticks: u8,
  tears: List<(Int, Bool)>,
  spot: Spot,
) {
  var player = practicing(seed, venue)
  if not tears.is_empty() { player.game() = after_tears(tears, venue) }
  for _ in 0..ticks { player.game().tick() }
  player.expect_legible()
  if spot.is_open(venue) and spot != player.game().speaker.at {
    player.game() = startled_from(player.game(), spot)
    player.expect_legible()
  }
}

test "in 16 colors as in 256, the two of them can be made out when they overlap" {
  var player = practicing()
  spot = Spot { x: entrance.x + each(-2..=2), y: entrance.y + each(-3..=3) }
  if spot != entrance and spot.is_open(:flow_summit) {
    player.game() = startled_from(player.game(), spot)
    player.expect_legible()
  }
}

test "in 16 colors as in 256, each photograph can be made out, and its banner stands out" {
  (venue, (sheets, suspicion)) = (each(Venue.all), each((20, 0), (15, 0), (15, 100)))
  var player = Player { app: :playing(Talk.new(1, venue, Tour.new(Record.new(), "record"))) }
  player.wait(1)
  player.game() = about_to_end(player.game(), sheets, venue.talk_time, suspicion)
  player.wait(1)
  player.expect_legible()
  photo = player.seen_in(each(ColorSupport.ansi16, :ansi256))
  expect photo.legible(23).contains("(seed 1)")
  expect photo.at(40, 2).background != photo.at(40, 1).background
}

test "in 16 colors as in 256, the slide stands out from the backdrop, and a new one from an old" {
  (venue, palette) = (each(Venue.all), each(ColorSupport.ansi16, :ansi256))
  var player = practicing(12, venue)
  before = player.seen_in(palette)
  while player.game().reading_left == 0 {
    hide_stagehand(edit player.game())
    player.game().tick()
  }

  shades = [before.at(21, 1), before.at(22, 1), player.seen_in(palette).at(22, 1)]
  expect Set.of(shades.map(cell => cell.background)).size == 3
}

test "in 16 colors, the watchers' light is red, yellow and blue, on a black floor" {
  var player = practicing()
  screen = player.seen_in(:ansi16)
  for x in 0..40 {
    for y in [0, 1, 2, 11] {
      spot = Spot { x, y }
      if spot.is_open(:flow_summit) {
        expect screen.at(2 * x, 5 + y).background == match player.game().witness(spot) {
          some(:speaker(_, _)) => :red
          some(:audience(_)) => :yellow
          some(:camera(_)) => :blue
          none => :black
        }
      }
    }
  }
}

test "the clock is gold down to 0:16, and red from 0:15 on" {
  var player = practicing()
  player.walk("wwwwwwdddddd")
  for seconds in reverse 1..=118 {
    player.wait(10)
    clock = player.look_of("Photo {seconds / 60}:{(seconds % 60).zero_pad(2)}")
    expect clock.color == if seconds >= 16 { gold } else { red }
  }
}

test "my !! is gold at first, and turns red before suspicion starts to rise" {
  var player = practicing(), warnings = List<Color>()
  for _ in 0..40 {
    if player.game().now < 19 { player.walk("d") } else { player.wait(1) }
    if player.game().suspicion == 0 and player.screen().contains("!!") {
      warnings.push(player.look_of("!!").background)
    }
  }

  warnings.dedup()
  expect warnings == [gold, red] and player.game().suspicion > 0
}

test "the meter's bar is green up to 34%, gold from 35% to 69%, and red from 70% on" {
  var player = practicing(), colors = List<Color>()
  player.walk("d".repeat(19))
  while player.game().ending() is none {
    level = player.game().suspicion
    if level > 0 {
      color = cells.of_frame(player.frame()).at(54, 0).color
      expect color == if level <= 34 { green } else if level <= 69 { gold } else { red }
      colors.push_unique(color)
    }

    player.wait(1)
  }

  expect colors == [green, gold, red]
}

test "Space on bare floor is reported, and three seconds later the usual advice is back" {
  var player = practicing(3, :rehearsal)
  player.press(" ")
  expect player.advice() == "There's no ribbon under your foot."
  player.wait(30)
  expect player.advice() == "Creep onto the ribbon, near its far end."
}

test "the advice warns against a second rip while he listens, and then says that he heard it" {
  var player = practicing(1, :rehearsal)
  player.walk("wa ")
  while player.game().speaker.at == entrance { player.wait(1) }
  expect player.advice() == "rrip. Off goes a piece of 1 sheet. After it!"
  player.walk("dd ")
  expect player.advice() == "Not yet! He's still listening after that last rip."
  player.wait(2)
  expect player.advice() == "Another rip so soon? He heard that. Hide!"
}

test "with no audience, the advice says that it's the speaker who stares at a big piece" {
  var player = practicing(2, :rehearsal)
  player.walk("wddd ")
  while player.game().paper.loose() == 0 { player.wait(1) }
  expect player.game().paper.loose() == 5
  player.walk("a".repeat(7))
  while player.game().news is not none { player.wait(1) }
  while not player.game().has_litter_in_view() {
    expect player.advice() == "Walk onto a loose piece to pocket it."
    player.wait(1)
  }

  expect player.advice() == "He's staring at that big piece. Fetch it!"
  expect player.screen().contains("Photo 2:44")
}

test "on tour, each screen lists its keys, and Enter starts the talk and ends a pause" {
  var player = touring(with_one_star_in(:rehearsal))
  expect player.line(22) == "up/down choose   Enter or Space new keynote   q quit"
  player.press(up_arrow)
  expect player.line(22)
    == "up/down choose   Enter or Space new keynote   r replay the best   q quit"
  player.press("\r")
  expect player.line(22) == "Space start   t tour   q quit"
  player.press("\r")
  expect player.screen().contains("Photo 3:00")
  player.press("p")
  expect player.line(22) == "Paused.   Space carry on   t tour   q quit"
  player.press("\r")
  player.wait(10)
  expect player.screen().contains("Photo 2:59")
}

test "a result in a locked venue is listed and opens the next, and up and down skip locked ones" {
  var player = touring(with_one_star_in(:trade_fair))
  expect player.itinerary() == [
    "1 Rehearsal open",
    "No result yet",
    "2 Town Hall locked",
    "No result yet",
    "3 Trade Fair locked",
    "★ ☆ ☆ 15 sheets 3:00.0 9% suspicion seed 1",
    "> 4 Flow Summit open",
    "No result yet",
  ]
  player.press(up_arrow)
  expect player.chosen() == "> 1 Rehearsal open"
  player.press(down_arrow)
  expect player.chosen() == "> 4 Flow Summit open"
}

test "on a larger terminal the briefing is the same, in the middle, with any odd cell after it" {
  var player = at_briefing()
  smallest = cells.of_frame(player.frame())
  player.session.resize(each((100, 30), (101, 31)))
  for row, line in cells.of_frame(player.frame()).rows {
    for column, cell in line {
      if 3 <= row < 27 and 10 <= column < 90 {
        expect cell == smallest.at(column - 10, row - 3)
      } else {
        expect cell.glyph == ' '
      }
    }
  }

  expect player.screen().lines()[4].starts_with("{" ".repeat(28)}S O M E")
}
