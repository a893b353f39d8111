import ./course { courses }
import ./notation { first_crawl, raced }

test "only a finished run that's faster replaces the best" {
  var bests = Bests.new()
  expect not bests.offer(raced(courses[1], "dw")) and bests.on("First Crawl") is none
  expect bests.offer(raced(courses[1], first_crawl(pauses: 2)))
  expect not bests.offer(raced(courses[1], first_crawl(pauses: 3)))
  expect not bests.offer(raced(courses[1], first_crawl(pauses: 2)))
  expect bests.offer(raced(courses[1], first_crawl(pauses: 1)))
  expect bests.on("First Crawl")?.ticks() == 304 and bests.on("Hairpin") is none
}
