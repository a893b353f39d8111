import ./notation { first_crawl, first_crawl_keys, raced }

test "only a finished run that's faster replaces the best" {
  var bests = Bests.new()
  expect not bests.offer(raced(first_crawl, "dw")) and bests.on("First Crawl") is none
  expect bests.offer(raced(first_crawl, first_crawl_keys(pauses: 2)))
  expect not bests.offer(raced(first_crawl, first_crawl_keys(pauses: 3)))
  expect not bests.offer(raced(first_crawl, first_crawl_keys(pauses: 2)))
  expect bests.offer(raced(first_crawl, first_crawl_keys(pauses: 1)))
  expect bests.on("First Crawl")?.ticks() == 304 and bests.on("Hairpin") is none
}
