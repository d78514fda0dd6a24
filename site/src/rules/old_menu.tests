import ../old_saves { damaged_dish, old_dish, old_menu }
import ./menu { ranked }

fn read(text: Str) -> OldMenu { OldMenu.read(text) else panic("any text can be read") }

fn scores_and_damage(text: Str) -> (Text, Int) {
  menu = read(text)
  (menu.listings.map(listing => "{listing.score}").join(" "), menu.unreadable)
}

test "a damaged dish hides only itself, even if it leaves the text no longer JSON" {
  damaged = each(
    damaged_dish,
    "null",
    old_dish(50).replace(`"radius":20`, `"radius":0`),
    old_dish(50).replace("beef", "tripe"),
  )
  expect scores_and_damage(old_menu([old_dish(90), damaged, old_dish(70)])) == ("90 70", 1)
  torn = old_dish(50).first_bytes(40)
  expect scores_and_damage(old_menu([torn, old_dish(90), torn, old_dish(70)])) == ("90 70", 2)
}

test "a text that's cut short keeps the dishes before the cut" {
  text = old_menu([old_dish(90), old_dish(70), old_dish(50)])
  expect scores_and_damage(text.first_bytes(text.size - 30)) == ("90 70", 1)
}

test "a text with no dish in it counts as one damaged dish, unless it's an empty menu" {
  expect scores_and_damage(each("", "junk", `{"listings":7}`)) == ("", 1)
  expect scores_and_damage(old_menu([])) == ("", 0) and scores_and_damage("\{}") == ("", 0)
}

fn ids(scores: [Int]) -> List<Text> {
  with_ids(read(old_menu(scores.map(score => old_dish(score)))).listings).map(dish => dish.id)
}

// If these change, as they would with a new field in Listing, every old dish is moved again.
test "an old dish keeps its id from one release to the next" {
  expect ids([90, 70, 90]) == ["2653373009-1", "292655080-1", "2653373009-2"]
}

test "a dish keeps its id when the old page adds one and drops another" {
  (before, after) = (ids([90, 30, 90, 70]), ids([90, 90, 90, 70]))
  expect after[..3] == [before[0], before[1], before[3]] and not before.has(after[3])
}

// There are few of these, so that a menu often has two dishes that are just alike.
type OldDish = poor | fair | fair_elsewhere | damaged
type OldDishes = List<OldDish> where it.size <= 12

fn OldDish.text(self) -> Text {
  match self {
    :poor => old_dish(30)
    :fair => old_dish(60)
    :fair_elsewhere => old_dish(60, table: 2)
    :damaged => damaged_dish
  }
}

test "any old menu gives each sound dish once, and counts the rest" (dishes: OldDishes) {
  sound = dishes.filter(dish => dish != :damaged)
  (latest, others) = (sound[..min(1, sound.size)], sound[min(1, sound.size)..])
  expected = latest + others.filter(dish => dish != :poor) + others.filter(dish => dish == :poor)

  menu = read(old_menu(dishes.map(dish => dish.text())))
  var moved = Map<Text, SavedDish>()
  for _visit in 0..2 {
    for dish in left_to_move(with_ids(menu.listings), moved.keys(), moved.values()) {
      moved[dish.id] = dish
    }

    listed = ranked(moved.values()).map(dish => json.encode(dish.listing))
    expect listed == expected.map(dish => dish.text())
  }

  expect menu.unreadable == dishes.size - sound.size
}
