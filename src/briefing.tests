import ./helpers/cells
import ./helpers/player { at_briefing }

test "the briefing gives the venue's name, watchers and length, and the clock starts there" {
  (venue, heading, length, clock) = each(
    (Venue.rehearsal, "Rehearsal. Watching: speaker.", "three", "3:00"),
    (:town_hall, "Town Hall. Watching: speaker, audience.", "three", "3:00"),
    (:trade_fair, "Trade Fair. Watching: speaker, audience, camera.", "two and a half", "2:30"),
    (:flow_summit, "Flow Summit. Watching: speaker, audience, camera.", "two", "2:00"),
  )
  var player = at_briefing(1, venue)
  screen = player.screen()
  expect screen.contains(heading) and screen.contains("The photograph is in {length} minutes.")
  for name in ["audience", "camera"] { expect screen.contains(name) == heading.contains(name) }
  player.press(" ")
  expect player.screen().contains("Photo {clock}")
}

test "the briefing shows each watcher's color beside his name" {
  var player = at_briefing()
  (name, color) = each(("the speaker", 131), ("the audience", 101), ("the camera", 24))
  screen = cells.of_frame(player.frame())
  (before, _) = screen.legible(17).cut_text(name)
  expect screen.at(before.char_count() - 2, 17).background == :numbered(u8(color))
}

test "the briefing shows what lit paper looks like" {
  var player = at_briefing(1, each(Venue.all))
  expect player.screen().lines()[18].words().list().join(" ")
    == "▒▒▒▒ lit ribbon ▓░▓░ lit loose piece ▇▇▆▄ both in the dark"
}

test "the briefing explains the arrow" {
  var player = at_briefing()
  expect player.screen().contains("warns of each turn: ←, →, ↑ upstage or ↓ the audience.")
}

test "the briefing and the line of keys tell of c, in full" {
  var player = at_briefing(1, each(Venue.all))
  expect player.screen()
    .contains("Cue him with c to cut his talking or his slide short, and walk on.")
  expect player.screen().contains("You can be seen only where the floor is lit:")
  player.press(" ")
  expect player.line(23) == "arrows/WASD creep   Space pin   c cue him   p or q pause and help"
}
