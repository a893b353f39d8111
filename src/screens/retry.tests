// Going back to a gate with g.
import ../notation {
  crosscurrents, first_crawl, first_crawl_keys, hairpin, moves_of, practice_pool, raced, route_keys,
}
import ../palette
import ../player { Player, five_names, gate_help, how_to_keep }
import ../race { Race }

test "g drops what came after the latest gate, and the race counts as if it were swum straight" {
  var player = Player.with_loops(first_crawl), straight = Player.with_loops(first_crawl)
  straight.crawl_until(200)
  straight.press(" ")
  player.crawl_until(210)
  player.press(" 22")
  _ = player.finish_stroke()
  player.press("g")
  expect player.sees(["Gates 2/3", "200 ticks", "Back at gate 2"]) and player.plan().is_empty()
  expect player.race() == straight.race() and player.picture() == straight.picture()

  player.press("1")
  expect player.plan() == moves_of("aassddww")
  player.crawl_until(300)
  straight.crawl_until(300)
  expect player.sees(["Finished", "300 ticks", "New best!"])
  expect player.game.bests.on("First Crawl") == straight.race()
}

test "after g, the clock waits through keys that plan nothing" {
  var player = Player.with_loops(first_crawl)
  player.crawl_until(250)
  before = (player.game.kept, player.game.unsaved)
  player.press("g")
  expect (player.game.kept, player.game.unsaved) == before
  for keys in ["", " ", "6", "p", "1p", "k3"] {
    player.press(keys)
    player.wait(125)
    expect player.sees(["200 ticks", "Back at gate 2"])
  }

  expect player.sees(["3 Crawl"])
  player.press("\r")
  expect player.plan() == moves_of("aassddww") and not player.sees(["Back at"])
  player.wait(5)
  expect player.sees(["205 ticks"])
}

test "g ends a pause, and the b after it is a first one" {
  var player = Player.with_loops(first_crawl)
  player.crawl_until(210)
  player.press("bpg")
  player.wait(10)
  expect player.sees(["200 ticks"]) and not player.sees(["Paused"])
  player.press("b")
  expect player.plan() == moves_of("ssaawwdd")
  player.wait(32)
  expect player.sees(["Gates 2/3", "232 ticks"])
}

test "each g goes back another gate, and then to a fresh start" {
  var player = Player.with_loops(first_crawl)
  player.crawl_until(250)
  for (gates, ticks) in [(2, 200), (1, 101), (0, 0)] {
    player.press("g")
    player.wait(10)
    expect player.sees(["Gates {gates}/3   {ticks} ticks"])
  }

  var fresh = Player.with_loops(first_crawl)
  fresh.wait(10)
  expect player.game == fresh.game
}

test "with no gate before this tick, g does just what r does" {
  (course, tick) =
    each((first_crawl, 0), (first_crawl, 100), (first_crawl, 101), (practice_pool, 250))
  var player = Player.with_loops(course), other = Player.with_loops(course)
  player.crawl_until(tick)
  other.crawl_until(tick)
  player.press("g")
  other.press("r")
  expect player.game == other.game and player.screen() == other.screen()
}

test "a notch that was under way at the gate waits too, and is finished before the next" {
  var player = Player.with_loops(first_crawl)
  player.crawl_until(150)
  player.press("g ")
  player.wait(10)
  expect player.race().ticks() == 101 and player.plan() == moves_of("w")[1..]
  player.crawl_until(300)
  expect player.game.bests.on("First Crawl") == raced(first_crawl, first_crawl_keys())
}

test "after g, a current waits, and then carries the swimmer as if it had never stopped" {
  var player = Player.with_loops(crosscurrents), straight = Player.with_loops(crosscurrents)
  straight.press("ddwwaassasddwwaassddwwaassddwwaa")
  straight.wait(96)
  player.press("2a11")
  player.wait(200)
  player.press("g")
  player.wait(50)
  expect player.sees(["Gates 1/3", "96 ticks"]) and player.race() == straight.race()
  player.press("1")
  expect player.plan() == moves_of("ssddwwaa")
  for _ in 0..50 {
    player.wait(1)
    straight.wait(1)
    expect player.race() == straight.race() and player.picture() == straight.picture()
  }
}

test "the ghost goes back with the clock, and g works after a finish that isn't a best" {
  var player = Player.with_loops(first_crawl)
  player.crawl_until(300)
  best = player.race()
  var past = Race.new(first_crawl)
  for move in best.moves[..225] { past.tick(move) }
  player.press("r1")
  player.wait(36 + 25)
  player.crawl_until(280)
  for _ in 0..2 {
    player.press("g")
    player.wait(10)
    expect player.sees(["Gates 2/3", "225 ticks"]) and not player.sees(["Finished"])
    expect player.attempt().ghost?.race == past
    player.expect_ghost(past)
    player.crawl_until(325)
    expect player.sees(["Finished", "325 ticks", "25 slower than your ghost"])
    expect player.game.bests.on("First Crawl") == best and not player.sees(["New best!"])
  }
}

test "g after a new best keeps it, and races against it" {
  (rest, verdict) = each((0, "Level with your ghost"), (4, "4 slower than your ghost"))
  var player = Player.with_loops(first_crawl)
  if each(true, false) {
    player.game.restore_best(raced(first_crawl, first_crawl_keys(pauses: 9)))
  }

  player.press("r")
  player.crawl_until(300)
  best = player.race()
  player.press("g1")
  expect player.sees(["200 ticks", "Best 300"]) and player.game.unsaved.bests.has("First Crawl")
  player.wait(32 + rest)
  player.crawl_until(300 + rest)
  expect player.sees([verdict]) and not player.sees(["New best!"])
  expect player.game.bests.on("First Crawl") == best
}

test "the screen says what g does once a gate is passed, and so does the Finished box" {
  var player = Player.with_loops(first_crawl)
  player.crawl_until(100)
  expect not player.sees([gate_help])
  player.crawl_until(101)
  expect player.sees([gate_help]) and not player.sees(["Back at"])
  player.crawl_until(300)
  expect player.sees(["│  {gate_help}", "r retry  n next course  Esc menu"])
}

test "at 80 by 24, what's said about g takes nothing else off the screen" {
  (sixth, last_words) = each(("dwaassddwk6", "6 Crawl"), ("", how_to_keep))
  var player = Player.with_loops(hairpin)
  player.game.restore_best(raced(hairpin, route_keys(hairpin)))
  player.press(sixth + "r" + route_keys(hairpin))
  player.wait(150)
  keys = " ←→ head  ↑↓ tail  Enter repeat  b undo  Space stop  p pause  r retry  Esc menu"
  for (typed, news) in [("", "150 ticks"), ("k", "which key?"), ("g", "Back at gate 1")] {
    player.press(typed)
    expect player.sees([news, gate_help, five_names, last_words, keys, hairpin.advice])
    expect player.sees(["Hairpin   Gates 1/4", "Best 507   Par 650"]) and not player.sees(["…"])
    current = copy player.attempt()
    player.expect_chart(3, current.race, player.plan(), palette.player)
    player.expect_chart(
      13,
      current.ghost?.race else panic("it has a ghost"),
      [],
      palette.ghost_head,
    )
  }

  expect not player.sees(["which key?"])
}

test "there's room for g beside the longest title, an hour's times and a long description" {
  var player = Player {}
  slow = "da" + ".".repeat(25_000) + route_keys(crosscurrents)
  player.game.restore_best(raced(crosscurrents, slow))
  player.choose(crosscurrents)
  player.press("da")
  player.fast_forward(100_008)
  player.press(route_keys(crosscurrents))
  player.fast_forward(150)
  player.press("g")
  expect player.sees(["Crosscurrents   Gates 1/3   100,", "Back at gate 1", "Best 100", "Par 650"])
  expect not player.sees(["…"])
  player.press("sd" + "aassddww")
  expect player.sees(["0.44 ahead, 0.14 to the right, turns 34° right", gate_help])
}
