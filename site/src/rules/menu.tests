import ./critic { Critic }
import ./helpers { docket, pool_on }
import ./plating { Dab, Splash, Stroke }
import ./point { point }
import ./sitting { Docket }

fn listing(score: Size) -> Listing {
  Listing {
    plating: pool_on(:beef),
    score,
    table_number: 1,
    critic: "Noor Pith",
    quote: "Incorrect.",
  }
}

test "the best plate is listed, with the words that it got, once the critic has finished" {
  var sitting = Sitting(Critic(8))
  for radius in [10.0, 45.0, 12.0] {
    expect listing_for(sitting) is none
    expect sitting.serve(pool_on(:beef, radius: radius), docket)
  }

  expect listing_for(sitting)?.plating == pool_on(:beef, radius: 45.0)
  expect listing_for(sitting)?.quote == write_up(sitting.critic, sitting.served[1], 1).headline
}

test "a dish has the id of the best plate, and is as new as the last" {
  var sitting = Sitting(Critic(8))
  for (radius, id, time) in [(10.0, "a", 5), (45.0, "b", 6), (12.0, "c", 7)] {
    expect dish_for(sitting) is none
    expect sitting.serve(pool_on(:beef, radius: radius), Docket { id, time })
  }

  expect dish_for(sitting)?.id == "b" and dish_for(sitting)?.added == 7
}

fn ranked_ids(dishes: [(Str, Size, Int)]) -> Text {
  saved = dishes.map(((id, score, added)) => SavedDish(id, listing(score), added))
  ranked(saved).map(dish => dish.id).join(" ")
}

test "the latest dish is on top, and the rest go by score, with the newer of equals first" {
  expect ranked([]).is_empty()
  expect ranked_ids([
    ("a", 90, 1), ("b", 30, 2), ("f", 50, 6), ("c", 100, 3), ("d", 90, 4), ("e", 30, 5),
  ]) == "f c d a e b"
}

test "dishes of the same age are in the same order, whichever was read first" {
  expect ranked_ids([("a", 25, 7), ("b", 76, 7), ("c", 76, 7)]) == "a b c"
  expect ranked_ids([("c", 76, 7), ("b", 76, 7), ("a", 25, 7)]) == "a b c"
}

fn garnish(drops: [(Sauce, F64)]) -> Text {
  splashes = drops.map(((sauce, x)) => {
    Splash { sauce, strokes: [Stroke { dabs: [Dab { at: point(x, 0.0), radius: 5.0 }] }] }
  })

  Listing { ..listing(50), plating: Plating { dish: :beef, splashes } }.garnish()
}

test "a listing names each sauce once, and not one that missed the plate" {
  expect garnish([(:basil, 100.0), (:chili, 200.0), (:basil, 90.0)]) == "with basil oil"
  expect garnish([(:basil, 146.0), (:chili, 142.0)]) == "with chili coulis"
  expect garnish([(:basil, 100.0), (:chili, 90.0), (:saffron, 80.0)])
    == "with basil oil, chili coulis and saffron cream"
}
