// What a talk earns on tour, and how that's saved. saving.tests has the same for the whole program.
import io
import system { FakeDisk }
import ./game { about_to_end, watched_from }
import ./helpers/player { Player, down_arrow, touring, up_arrow, with_stars }

with Fs, Disk, FileInfo, FileControl = FakeDisk.new()

// Has the talk end this way, and returns what its photograph announces.
fn Player.finish(edit self, sheets: Size, ticks: Size, suspicion: Int) -> Text {
  expect @screen().contains("Space pin")
  @game() = about_to_end(@game(), sheets, ticks, suspicion)
  @wait(1)
  expect @screen().contains("{sheets} in your pocket. Suspicion {suspicion}%.")
  @line(22)
}

// Starts a game on this file, as `--save` does.
fn saving_to(path: Path) -> Player { touring(record_file.load(path), path) }

test "an abandoned talk earns nothing, however well it was going" {
  var player = touring(with_stars(0))
  afresh = player.screen()
  player.press("{down_arrow}r")
  expect player.screen() == afresh
  player.press("  ")
  player.game() = about_to_end(player.game(), 17, 1800, 0)
  player.press("pt")
  player.wait(5)
  expect player.screen() == afresh
}

test "a win counts when it's a step that ends the talk, and not a tick" {
  var player = touring(with_stars(0))
  player.press("  ")
  game = about_to_end(player.game(), 20, 901, 0)
  beside = game.stagehand.at.step(:downstage, game.venue) else panic("it's open")
  player.game() = watched_from(game, beside)
  player.press("w")
  expect player.screen().contains("A new best! The Town Hall is now open.")
}

test "the photograph announces each new best, and a venue only as it opens" {
  var player = touring(with_stars(0))
  player.press("  ")
  expect player.finish(14, 1800, 0) == ""
  player.press("r")
  expect player.finish(15, 1800, 0) == "A new best! The Town Hall is now open."
  player.press("\r")
  for seed, (sheets, ticks, suspicion, is_best) in [
    (17, 1800, 60, true),
    (20, 900, 21, true),
    (20, 1300, 20, true),
    (20, 600, 30, false),
    (20, 1300, 5, true),
    (20, 1300, 5, false),
    (20, 1299, 20, true),
  ] {
    before = player.itinerary()[1]
    Random.below.answer_next(seed)
    player.press("\r ")
    expect player.finish(sheets, ticks, suspicion) == if is_best { "A new best!" } else { "" }
    player.press("\r")
    after = player.itinerary()[1]
    expect if is_best { after.ends_with("seed {seed}") } else { after == before }
  }

  expect player.itinerary()[1] == "★ ★ ★ 20 sheets 2:09.9 20% suspicion seed 6"
  expect player.itinerary().has("3 Trade Fair locked")
}

test "a first star is saved by the time its photograph shows, and r plays that keynote again" {
  var player = saving_to("record")
  player.press("  ")
  (seed, opening) = (player.seed(), player.screen())
  expect player.finish(14, 1800, 0) == "" and Fs.files.is_empty()
  player.press("r")
  expect player.finish(15, 1800, 12) == "A new best! The Town Hall is now open."

  var restarted = saving_to("record")
  expect restarted.chosen() == "> 2 Town Hall open"
  expect restarted.itinerary()[1] == "★ ☆ ☆ 15 sheets 3:00.0 12% suspicion seed {seed}"
  restarted.press("{up_arrow}r ")
  expect restarted.seed() == seed and restarted.screen() == opening
}

test "two games on one record keep each other's results" {
  var earlier = saving_to("record")
  earlier.press("  ")
  _ = earlier.finish(15, 1800, 0)

  var first = saving_to("record"), second = saving_to("record")
  first.press("w  ")
  expect first.finish(20, 900, 0) == "A new best!"
  second.press("w  ")
  expect second.finish(20, 800, 50) == ""
  second.press("\rs  ")
  expect second.finish(16, 1800, 0) == "A new best! The Trade Fair is now open."

  var third = saving_to("record")
  listed = third.itinerary()
  expect listed[1].starts_with("★ ★ ★ 20 sheets") and listed[3].starts_with("★ ☆ ☆ 16 sheets")
  expect third.chosen() == "> 3 Trade Fair open"
}

test "a result that can't be saved says so, still counts, and is saved at a later photograph" {
  io.make_folders("saves")
  _ = record_file.improve("saves/record", with_stars(1))
  var player = saving_to("saves/record")
  player.press("  ")
  io.rename("saves", "elsewhere")
  io.save("saves", "a plain file")
  expect player.finish(15, 1800, 0)
    == "A new best! The Trade Fair is now open. Your record wasn't saved."
  player.press("\r")
  expect player.itinerary()[3].starts_with("★ ☆ ☆ 15 sheets")
    and player.itinerary()[4] == "3 Trade Fair open"

  io.remove("saves")
  io.rename("elsewhere", "saves")
  player.press("  ")
  expect player.finish(14, 1800, 0) == ""
  expect record_file.load("saves/record").best(:town_hall)?.sheets == 15
}
