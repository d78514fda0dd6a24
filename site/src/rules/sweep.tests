import random
import ./critic { order_at }
import ./flick { Flick }
import ./grid { Grid }
import ./landing { fling }
import ./point { point }
import ./dish { Dish }

fn beetroot_ribbon(dish: Dish, from: Point, to: Point, seed: Int) -> Plating {
  var rng = random.new(seed)
  guides = [from, from.toward(to, 1.0 / 3.0), from.toward(to, 2.0 / 3.0), to]
  Plating {
    dish,
    splashes: [fling(:beetroot, Flick { guides, snap: 0.0 }, dish.morsels(), edit rng)],
  }
}

fn longest(plating: Plating) -> F64 { sweeps(plating).map(sweep => sweep.length()).max() else 0.0 }

fn is_one_patch(plating: Plating) -> Bool { Grid(plating).islands().size == 1 }

// At y = -14, the strand sometimes snaps in the air, and its pieces run together beside a maki.
test "a ribbon that runs round the food is measured whole, unless its tip can be seen to be off" {
  (table, from, to, least, most) = each(
    (17, point(-70.0, 40.0), point(100.0, 40.0), 160.0, 176.0),
    (9, point(-90.0, -13.0), point(90.0, -13.0), 165.0, 185.0),
    (9, point(-90.0, -14.0), point(90.0, -14.0), 173.0, 177.0),
  )

  ribbons = List.filled_by(12, seed => beetroot_ribbon(order_at(table), from, to, seed))
  expect ribbons.any(is_one_patch)
  for ribbon in ribbons {
    if is_one_patch(ribbon) {
      expect least <= longest(ribbon) <= most
    } else {
      expect longest(ribbon) < 120.0
    }
  }
}
