// The menu, which has the best plate from each sitting.
import json { Json }
import ./critic { TableNumber }
import ./dish { plate_radius }
import ./plating { Plating }
import ./sauce { Sauce }
import ./sitting { Sitting }
import ./write_up { write_up }

// A listing keeps its own copy of the critic's words, so it stays as it was if the game changes.
pub data Listing is Json {
  plating: Plating,
  score: Size,
  table_number: TableNumber,
  critic: Text,
  quote: Text,
}

// Each dish is saved by itself, under its id. A newer dish has a higher `added`.
pub type SavedDish { pub readonly id: Text, pub readonly listing: Listing, pub readonly added: Int }
pub SavedDish is Json

pub fn SavedDish.new(id: Str, listing: Listing, added: Int) -> SavedDish {
  SavedDish { id, listing, added }
}

// Returns none until the critic has finished.
pub fn listing_for(sitting: Sitting) -> Listing? {
  claim (result is none) == not sitting.is_over()
  claim if result is some(listing) {
    (every plate in sitting.served { plate.review.score <= listing.score })
      and any plate in sitting.served {
        identical(plate.plating, listing.plating) and plate.review.score == listing.score
      }
  }

  // Of plates that tie it's the earliest, and it's credited to the critic who reviewed it.
  claim if result is some(listing) and sitting.best() is some(best) {
    identical(listing.plating, sitting.served[best].plating)
      and listing.table_number == sitting.critic.table_number
      and listing.critic == sitting.critic.name
  }

  // The quote is the headline of that plate's own review.
  claim if result is some(listing) and sitting.best() is some(best) {
    listing.quote == write_up(sitting.critic, sitting.served[best], best).headline
  }

  if not sitting.is_over() { return none }
  best = try sitting.best()
  plate = sitting.served[best]
  Listing {
    plating: plate.plating,
    score: plate.review.score,
    table_number: sitting.critic.table_number,
    critic: sitting.critic.name,
    quote: write_up(sitting.critic, plate, best).headline,
  }
}

// A dish has its plate's id, so it's the same dish in every tab and on every visit.
pub fn dish_for(sitting: Sitting) -> SavedDish? {
  claim (result is none) == not sitting.is_over()
  claim if result is some(dish) { identical(some(dish.listing), listing_for(sitting)) }
  claim if result is some(dish) and sitting.best() is some(best) {
    dish.id == sitting.served[best].docket.id
      and dish.added == sitting.served[sitting.served.size - 1].docket.time
  }

  listing = try listing_for(sitting)
  (best, last) = (sitting.served[try sitting.best()], try sitting.served.last())
  SavedDish(best.docket.id, listing, last.docket.time)
}

// The `added` of a dish that joins these. It's the time, so that tabs agree without hearing from
// each other, but a clock that's been set back doesn't make a new dish an old one.
pub fn next_added(dishes: [SavedDish], now: Moment) -> Int {
  claim result >= now.ms() and every dish in dishes { dish.added < result }

  max(now.ms(), last_added(dishes) + 1)
}

pub fn last_added(dishes: [SavedDish]) -> Int { dishes.map(dish => dish.added).max() else 0 }

// The latest dish, and then the others from the highest score, with the newer of equals first.
pub fn ranked(dishes: [SavedDish]) -> List<SavedDish> {
  claim is_permutation(result, dishes)
  claim every dish in result { dish.added <= result[0].added }
  claim every i in 2..result.size {
    (above, below) = (result[i - 1], result[i])
    above.listing.score > below.listing.score
      or (above.listing.score == below.listing.score and above.added >= below.added)
  }

  // The ids put dishes of the same age in the same order in every tab.
  newest_first = dishes.sorted_by(dish => (-dish.added, dish.id[..]))
  latest = newest_first.first() else return []
  [latest] + newest_first[1..].sorted_by(dish => (-dish.listing.score, -dish.added))
}

// Names the sauces that reached the plate, as in "with basil oil and chili coulis".
pub fn Listing.garnish(self) -> Text {
  var sauces = Set<Sauce>()
  for splash in @plating.splashes {
    dabs = splash.strokes.flat_map(stroke => stroke.dabs)
    if dabs.any(dab => dab.at.length() - dab.radius < plate_radius) { sauces.add(splash.sauce) }
  }

  var names: List<Text> = sauces.keys().map(sauce => sauce.name_on_menu)
  last = names.pop() else return ""
  if names.is_empty() { "with {last}" } else { "with {names.join(", ")} and {last}" }
}
