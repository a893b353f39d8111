// What's waiting to be saved, and where reports go. main.tests has the tests with files.
import ../notation { first_crawl, first_crawl_keys, raced }
import ../player { Player }
import ../saved_file { SavedFile }

test "reports leave both charts whole, and wait for a pause unless a kept loop can't be saved" {
  var player = Player {}
  player.game.restore_best(raced(first_crawl, first_crawl_keys()))
  for file in SavedFile.all().filter(file => file != :best(first_crawl.title)) {
    player.game.warnings[file] = "Trouble with {file.title()}, {"and more ".repeat(12)}to the end"
  }

  player.press("s\r")
  expect not player.sees(["rouble"])
  player.press("p")
  expect player.sees(["Trouble with Your loops", "to the end", "Also in trouble: Hairpin"])
  expect player.has_two_whole_charts()
  player.press("pdak1r")
  expect player.sees(["Trouble with Your loops", "1 Other"]) and not player.sees(["Also"])
  expect player.has_two_whole_charts()
}

test "no keys make the game forget a best that's waiting to be saved" (choices: List<u8>) {
  var player = Player.on_course(first_crawl)
  player.press(first_crawl_keys())
  player.fast_forward(300)
  _ = player.screen()
  for choice in choices.first_items(10) {
    events = player.session.active_events()
    player.session.send_event(events[choice % events.size])
    player.wait(1)
    expect player.game.unsaved.bests.has("First Crawl")
  }
}
