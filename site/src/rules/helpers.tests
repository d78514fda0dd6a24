import ./dish { Dish }
import ./plating { Dab, Plating, Splash, Stroke }
import ./point { point }
import ./sitting { Docket }

// For a test that doesn't tell plates apart.
pub const docket = Docket { id: "a", time: 1 }

// A plate with one round pool of sauce, above the food.
pub fn pool_on(dish: Dish, radius: F64 = 20.0) -> Plating {
  stroke = Stroke { dabs: [Dab { at: point(0.0, -90.0), radius }] }
  Plating { dish, splashes: [Splash { sauce: :beetroot, strokes: [stroke] }] }
}
