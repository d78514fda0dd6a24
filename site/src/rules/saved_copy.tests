import ./helpers { ended, season_of }

test "a season is saved only if the copy has all its plates, and its ending" {
  (earlier, mine) = (season_of("A"), season_of("AB"))
  expect SavedCopy.sound(mine).standing_of(mine) == :saved
  expect SavedCopy.sound(ended(mine)).standing_of(ended(mine)) == :saved
  expect SavedCopy.unseen.standing_of(mine) == :unsaved
  expect SavedCopy.sound(earlier).standing_of(mine) == :unsaved
  expect SavedCopy.sound(mine).standing_of(ended(mine)) == :unsaved
}

test "a lost season has to be saved again, unless it had been saved as ended" {
  mine = season_of("A")
  expect SavedCopy.lost(mine).standing_of(mine) == :unsaved
  expect SavedCopy.lost(mine).standing_of(ended(mine)) == :unsaved
  expect SavedCopy.lost(ended(mine)).standing_of(ended(mine)) == :spent
}
