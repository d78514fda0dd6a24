// The food that's on the plate before any sauce is.
import json { Json }
import ./point { Point, point }

pub const plate_radius = 140.0

pub type Food = scallop | beef | potato | raviolo | burrata | tomato | radish | maki

// Every piece of food is round, so that its outline is the same to the eye and to the critic.
pub data Morsel { food: Food, at: Point, radius: F64 }

pub table Dish | title: Str {
  scallops     | "Seared scallops"
  beef         | "Fillet of beef"
  ravioli      | "Ricotta ravioli"
  burrata      | "Burrata and tomatoes"
  maki         | "Salmon maki"
}

pub Dish is Json

pub fn Dish.morsels(self) -> List<Morsel> {
  match self {
    :scallops => [
      morsel(:scallop, -52.0, 26.0, 23.0),
      morsel(:scallop, 0.0, -6.0, 24.0),
      morsel(:scallop, 54.0, -34.0, 22.0),
      morsel(:radish, 38.0, 22.0, 11.0),
    ]
    :beef => [
      morsel(:beef, -16.0, -8.0, 37.0),
      morsel(:potato, 42.0, 16.0, 15.0),
      morsel(:potato, 20.0, 46.0, 13.0),
      morsel(:tomato, 42.0, -22.0, 11.0),
    ]
    :ravioli => [
      morsel(:raviolo, -32.0, -24.0, 27.0),
      morsel(:raviolo, 34.0, -12.0, 27.0),
      morsel(:raviolo, -8.0, 40.0, 27.0),
    ]
    :burrata => [
      morsel(:burrata, 14.0, -10.0, 35.0),
      morsel(:tomato, -42.0, 4.0, 16.0),
      morsel(:tomato, -18.0, 38.0, 14.0),
      morsel(:radish, 20.0, 44.0, 11.0),
    ]
    :maki => [
      morsel(:maki, -60.0, -30.0, 19.0),
      morsel(:maki, -20.0, -10.0, 19.0),
      morsel(:maki, 20.0, 10.0, 19.0),
      morsel(:maki, 60.0, 30.0, 19.0),
    ]
  }
}

fn morsel(food: Food, x: F64, y: F64, radius: F64) -> Morsel {
  Morsel { food, at: point(x, y), radius }
}

// Whether this is a part of the plate that sauce can be seen on.
pub fn is_china(at: Point, morsels: [Morsel]) -> Bool {
  at.length() <= plate_radius and morsels.all(morsel => morsel.at.distance_to(at) >= morsel.radius)
}

test "food stays on the plate, and no two pieces touch" (dish: Dish) {
  morsels = dish.morsels()
  for i, piece in morsels {
    expect piece.at.length() + piece.radius < plate_radius
    expect morsels[..i].all(other => other.at.distance_to(piece.at) > other.radius + piece.radius)
  }
}
