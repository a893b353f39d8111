// What holds for every key, on every screen.
import ../course { courses }
import ../notation { first_crawl_keys, moves_of }
import ../player { Player, esc, esc_question }

test "with Caps Lock on, a race can be chosen, swum, paused, retried and left" {
  var player = Player {}
  player.press("S")
  expect player.sees(["▶ First Crawl"])
  player.press("\rDWAASSDDWK1")
  expect player.sees(["1 Crawl"]) and player.plan() == moves_of("dwaassddw")
  _ = player.finish_stroke()
  player.press("bB")
  expect player.plan() == moves_of("saawwdds".repeat(2))
  player.press("P")
  expect player.sees(["Paused"])
  player.press("R")
  player.crawl_until(300)
  player.press("G")
  expect player.sees(["Back at gate 2"])
  player.crawl_until(300)
  player.press("N")
  expect player.sees(["Hairpin   Gates 0/4"])
  player.press(esc + "W")
  expect player.sees(["▶ First Crawl"])
  player.press("Q")
  expect player.session.has_quit()
}

test "on every screen, every capital does just what its small letter does" {
  (opening, ticks, last_keys) = each(
    ("", 0, ""),
    ("\rdwaassddw", 10, ""),
    ("s\r", 0, ""),
    ("s\r{first_crawl_keys()}", 150, ""),
    ("s\r{first_crawl_keys()}", 150, "p"),
    ("s\r{first_crawl_keys()}", 150, "k"),
    ("s\r{first_crawl_keys()}", 150, "g"),
    ("s\r{first_crawl_keys()}", 150, "b"),
    ("s\r{first_crawl_keys()}", 150, esc),
    ("s\r{first_crawl_keys()}", 300, ""),
  )
  var before = Player {}
  before.press(opening)
  before.fast_forward(ticks)
  before.press(last_keys)
  for letter in "abcdefghijklmnopqrstuvwxyz".chars {
    var small = Player { game: before.game }, capital = Player { game: before.game }
    small.press("{letter}")
    capital.press("{letter.upper_ascii()}")
    expect capital.game == small.game and capital.session.has_quit() == small.session.has_quit()
  }
}

type Step = key(u8) | wait(u8) | resize(u8, u8)

test "any keys at any size leave the game running" (course_choice: u8, steps: List<Step>) {
  keys = "wasdwasd\r\rb prgn\x1bkk126"
  var player = Player.on_course(courses[course_choice % courses.size])
  for step in steps.first_items(30) {
    match step {
      :key(choice) => player.press("{Char(keys[choice % keys.size])}")
      :wait(ticks) => player.wait(ticks % 6)
      :resize(columns, rows) => player.session.resize((columns % 100, rows % 30))
    }
  }

  player.session.resize((80, 24))
  player.press(esc)
  if player.sees([esc_question]) { player.press(esc) }
  expect player.is_in_menu()
}
