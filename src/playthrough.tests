// Whole talks, played through the game's public calls by a stagehand who uses only what's on
// screen.
import ./game { Game }
import ./stage { Direction, Spot }
import ./venue { Venue }

// How many spots of detour he'll make to avoid one that's lit.
const detour = 8

fn is_good_pin(game: Game, spot: Spot) -> Bool {
  foot = game.paper.sheet_at(spot) else return false
  game.listening_left == 0 and game.paper.forecast(foot) is :tear(sheets) and sheets <= 3
}

fn is_worth_reaching(game: Game, spot: Spot) -> Bool {
  game.paper.pieces.any(piece => piece.has_landed() and piece.sheets.has(spot))
    or is_good_pin(game, spot)
}

data Route { cost: Int, end: Spot, first_step: Direction? }

fn is_cheaper(a: Route, b: Route) -> Bool { a.cost < b.cost }

// Returns the cheapest way to an unlit spot that `is_wanted`.
fn route_to(game: Game, is_wanted: fn(Spot) -> Bool) -> Route? {
  var routes = Heap<Route>(), reached = Set.of([game.stagehand.at, game.speaker.at])
  routes.push(Route { cost: 0, end: game.stagehand.at, first_step: none }, is_cheaper)
  while routes.pop(is_cheaper) is some(route) {
    if is_wanted(route.end) and game.witness(route.end) is none { return route }
    for direction in Direction.all {
      if route.end.step(direction, game.venue) is some(end) and not reached.has(end) {
        reached.add(end)
        cost = route.cost + if game.witness(end) is none { 1 } else { detour }
        routes.push(Route { cost, end, first_step: route.first_step else direction }, is_cheaper)
      }
    }
  }

  none
}

// He goes for paper if it's near, and otherwise keeps out of the light.
fn take_turn(edit game: Game) {
  errand = route_to(game, spot => is_worth_reaching(game, spot))
  route = if errand is some(found) and found.cost < 30 {
    found
  } else {
    route_to(game, _ => true) else panic("the whole stage is lit")
  }

  if route.first_step is some(direction) { game.creep(direction) }
  if is_good_pin(game, game.stagehand.at) { game.pin() }
}

// He presses a key once in every `reaction` ticks.
fn played(seed: Int, reaction: Int, venue: Venue = :flow_summit) -> Game {
  var game = Game.new(seed, venue)
  while game.ending() is none {
    if game.now % reaction == 0 { take_turn(edit game) }
    game.tick()
  }

  game
}

test "a quick and careful stagehand earns three stars" { expect played(each(0..4), 1).stars() == 3 }

// At this pace he wins about two talks in five, and these are two of them.
test "it can be won at five keys a second" { expect played(each(1, 2), 2).ending() == :spotless }

// Almost any change to the scenery, the watchers or the timing would move these numbers.
test "at three and a third keys a second, forty Flow Summits go just as they always have" {
  games = List.filled_by(40, seed => played(seed, 3))
  for seed, game in games {
    expect (game.ending() == :spotless) == (seed is 11 | 12 | 14 | 18 | 19 | 32 | 36)
  }

  expect games.sum(game => game.now) == 41_240
  expect games.sum(game => game.suspicion) == 2865
  expect games.sum(game => game.paper.pocketed) == 577
}

test "at three and a third keys a second, he wins 36 Rehearsals in 40, and no later venue is easier" {
  set_time_limit(120s)
  wins = Venue.all.map(venue => {
    List.filled_by(40, seed => played(seed, 3, venue)).count(game => game.ending() == :spotless)
  })

  expect wins[0] >= 36 and wins.reversed().is_sorted()
}

type Move = creep(Direction) | pin | cue | dawdle(u8) | play_well(u8)

fn check_paper(game: Game) {
  paper = game.paper
  expect paper.ribbon.size + paper.pieces.flat_map(piece => piece.sheets).size + paper.pocketed
    == 20
  expect game.stagehand.at.is_open(game.venue) and game.stagehand.at != game.speaker.at
}

// Checks that the paper tears only under a pin, and just as the screen said that it would.
fn checked_tick(edit game: Game) {
  before = game
  game.tick()
  check_paper(game)
  torn = before.paper.ribbon.size - game.paper.ribbon.size
  if torn != 0 {
    expect before.stagehand.is_pinning and before.forecast() == :tear(torn)
  }
}

test "the paper behaves, whatever the stagehand does" (seed: u32, venue: Venue, moves: List<Move>) {
  var game = Game.new(seed, venue)
  for move in moves {
    match move {
      :creep(direction) => game.creep(direction)
      :pin => game.pin()
      :cue => game.cue()
      :dawdle(ticks) => for _ in 0..ticks { checked_tick(edit game) }
      :play_well(ticks) => for _ in 0..ticks % 16 {
        take_turn(edit game)
        checked_tick(edit game)
      }
    }

    check_paper(game)
  }
}

// He may also cue the speaker whenever he has a pin, or begin with a rip that costs him a star.
pub type Manner = patient | cueing | clumsy

fn go_for_big_rip(edit game: Game) {
  match game.sheet_underfoot() {
    none => game.creep(:upstage)
    some(foot) => if foot > 14 { game.creep(:right) } else { game.pin() }
  }
}

// For the tests of the whole program. These are the keys that he presses in each tick of a win.
pub fn winning_keys(seed: Int, venue: Venue, manner: Manner) -> List<Text> {
  var game = Game.new(seed, venue), keys = List<Text>()
  while game.ending() is none {
    was = game.stagehand
    if manner is :clumsy and game.paper.ribbon.size == 20 {
      go_for_big_rip(edit game)
    } else {
      take_turn(edit game)
    }

    step = if game.stagehand.at == was.at {
      ""
    } else {
      key_for(was.at.direction_to(game.stagehand.at))
    }

    pin = if game.stagehand.is_pinning { " " } else { "" }
    is_cueing = manner is :cueing and game.stagehand.is_pinning
    if is_cueing { game.cue() }
    keys.push("{step}{pin}{if is_cueing { "c" } else { "" }}")
    game.tick()
  }

  expect game.ending() == :spotless
  keys
}

table key_for(direction: Direction) -> Str {
  :left      => "a"
  :right     => "d"
  :upstage   => "w"
  :downstage => "s"
}
