// The Practice Pool's hints, and the skills that it ticks off.
import ../notation { practice_pool, shape_after }
import ../player { Player }

test "flapping is said to get nowhere, and the hint's loop is a crawl" {
  var player = Player.on_course(practice_pool)
  player.press("ddaa")
  player.wait(16)
  expect player.sees(["This loop: gets nowhere", "· Crawl", "try → ↑ ← ← ↓ ↓ → → ↑"])
  player.press("dwaassddw")
  expect player.sees(["· Crawl"])
  player.wait(36)
  expect player.sees(["This loop: 0.6", "✓ Crawl", "Now turn"])
}

test "the loops that the hints describe find all three skills" {
  var player = Player.on_course(practice_pool)
  for keys in ["dwaassddwa", each("ddwwaass", "ssaawwdd"), each("aawwddssssddwwaa", "awdssdwa")] {
    player.press(keys)
    player.wait(4 * keys.size)
  }

  expect player.sees(["✓ Crawl", "✓ Turn", "✓ Slide", "You've found all three"])
}

test "a loop at a threshold is named and ticked off by the figures on the screen" {
  (keys, figures, name, ticked) = each(
    ("assawddsdwaw", "0.07 ahead, 0.03 to the left, turns 15° left", "Turn L", "✓ Turn"),
    ("assdddwwaa", "0.20 ahead, 0.09 to the left, turns 10° right", "Crawl", "✓ Crawl"),
    ("saawwwddss", "0.20 back, 0.09 to the left, turns 10° left", "Back", ""),
    ("ddwaasssddwww", "0.20 ahead, 0.10 to the left, turns 10° left", "Crawl", "✓ Crawl"),
    ("awdssdwa", "to the left", "Slide L", "✓ Slide"),
    ("ddwwaass", "turns 34° left", "Turn L", "✓ Turn"),
    ("da", "gets nowhere", "Other", ""),
  )
  var player = Player.on_course(practice_pool)
  player.press(keys + "k1")
  _ = player.finish_stroke()
  expect player.sees([figures, "1 {name}", ticked])
  expect player.sees(["✓"]) == not ticked.is_empty()
}

test "Practice ticks off a number's lap as if it were typed, and Space drops it" {
  var player = Player.with_loops()
  player.press("21")
  player.wait(33)
  player.press(" ")
  player.wait(50)
  expect player.sees(["✓ Turn", "· Crawl"]) and player.race().swimmer.shape == shape_after("d")
}

test "a number's lap that's entered where it crosses itself is ticked off lobe by lobe" {
  var player = Player.on_course(practice_pool)
  player.press("adsdwawask1")
  _ = player.finish_stroke()
  expect player.sees(["✓ Crawl", "1 Crawl"])
  player.press("r")
  expect player.sees(["1 Crawl"]) and not player.sees(["✓"])
  player.press("1")
  _ = player.finish_stroke()
  expect player.sees(["This loop: 0.21 ahead"]) and not player.sees(["✓"])
  player.press("1")
  _ = player.finish_stroke()
  expect player.sees(["✓ Crawl"])
}
