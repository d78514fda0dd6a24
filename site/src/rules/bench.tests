import random
import ./landing { fling }
import ./point { point }

const curl = Flick {
  guides: [point(-90.0, 0.0), point(-50.0, -80.0), point(40.0, -90.0), point(90.0, -20.0)],
  snap: 0.5,
}

type FrameRate = Int where 5 <= it <= 240

test "a spoonful lands the same way at any frame rate" (rate: FrameRate, sauce: Sauce) {
  var bench = Bench(:beef), rng = random.new(3), same_rng = random.new(3)
  expect bench.fling(sauce, curl, edit rng)
  for _ in 0..rate { bench.advance(1.0 / F64(rate)) }
  expect bench.flying.is_empty()
  expect bench.plating.splashes == [fling(sauce, curl, Dish.beef.morsels(), edit same_rng)]
}

test "spoonfuls in the air count toward the limit, and land in order" {
  var bench = Bench(:beef), rng = random.new(3)
  sauces: List<Sauce> = [:basil, :chili, :basil, :beetroot, :saffron, :balsamic]
  for sauce in sauces { expect bench.fling(sauce, curl, edit rng) }
  expect not bench.fling(:chili, curl, edit rng)
  bench.advance(0.5)
  expect bench.touched_down() == 0
  bench.advance(0.2)
  expect bench.touched_down() == 6 and bench.plating.splashes.is_empty()
  bench.advance(0.3)
  expect bench.plating.splashes.map(splash => splash.sauce) == sauces
}
