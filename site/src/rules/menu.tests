import ./critic { Critic }
import ./helpers { pool_on }
import ./plating { Dab, Splash, Stroke }
import ./point { point }

fn listing(score: Size, table_number: TableNumber = 1) -> Listing {
  Listing { plating: pool_on(:beef), score, table_number, critic: "Noor Pith", quote: "Incorrect." }
}

test "the best plate is listed, with the words that it got, once the critic has finished" {
  var sitting = Sitting(Critic(8))
  for radius in [10.0, 45.0, 12.0] {
    expect listing_for(sitting) is none
    expect sitting.serve(pool_on(:beef, radius: radius))
  }

  expect listing_for(sitting)?.plating == pool_on(:beef, radius: 45.0)
  expect listing_for(sitting)?.quote == write_up(sitting.critic, sitting.served[1], 1).headline
}

test "the latest dish is on top, and the rest go by score, with the newer of equals first" {
  var menu = Menu {}
  expect menu.ranked().is_empty()
  for i, score in [90, 30, 100, 90, 30, 50] { menu.add(listing(score, table_number: i + 1)) }
  expect menu.ranked().map(it => it.table_number) == [6, 3, 4, 1, 5, 2]
}

fn garnish(drops: [(Sauce, F64)]) -> Text {
  splashes = drops.map(((sauce, x)) => {
    Splash { sauce, strokes: [Stroke { dabs: [Dab { at: point(x, 0.0), radius: 5.0 }] }] }
  })

  Listing { ..listing(50), plating: Plating { dish: :beef, splashes } }.garnish()
}

test "a listing names each sauce once, and not one that missed the plate" {
  expect garnish([(:basil, 100.0), (:chili, 200.0), (:basil, 90.0)]) == "with basil oil"
  expect garnish([(:basil, 146.0), (:chili, 142.0)]) == "with chili coulis"
  expect garnish([(:basil, 100.0), (:chili, 90.0), (:saffron, 80.0)])
    == "with basil oil, chili coulis and saffron cream"
}
