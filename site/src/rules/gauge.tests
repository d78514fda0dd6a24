import ./critic { Critic }

// These like the most lopsided, crowded, bare, spattered and sweeping plates. slow/every_table.stet
// tries all the others.
test "the critics with the most extreme tastes fit the gauges" {
  expect fits_gauges(Critic(each(1668, 26_024, 105, 95_692, 62_086)).taste)
}
