// The menu, which has the best plate from each sitting.
import json { Json }
import ./critic { TableNumber }
import ./dish { plate_radius }
import ./plating { Plating }
import ./sauce { Sauce }
import ./sitting { Sitting }
import ./write_up { write_up }

// A listing keeps its own copy of the critic's words, so it stays as it was if the game changes.
pub data Listing is Json {
  plating: Plating,
  score: Size,
  table_number: TableNumber,
  critic: Text,
  quote: Text,
}

// The newest listing is first.
pub data Menu is Json { listings: List<Listing> = [] }

// Returns none until the critic has finished.
pub fn listing_for(sitting: Sitting) -> Listing? {
  claim (result is none) == not sitting.is_over()
  claim if result is some(listing) {
    (every plate in sitting.served { plate.review.score <= listing.score })
      and any plate in sitting.served {
        identical(plate.plating, listing.plating) and plate.review.score == listing.score
      }
  }

  // Of plates that tie it's the earliest, and it's credited to the critic who reviewed it.
  claim if result is some(listing) and sitting.best() is some(best) {
    identical(listing.plating, sitting.served[best].plating)
      and listing.table_number == sitting.critic.table_number
      and listing.critic == sitting.critic.name
  }

  if not sitting.is_over() { return none }
  best = try sitting.best()
  plate = sitting.served[best]
  Listing {
    plating: plate.plating,
    score: plate.review.score,
    table_number: sitting.critic.table_number,
    critic: sitting.critic.name,
    quote: write_up(sitting.critic, plate, best).headline,
  }
}

pub fn Menu.add(edit self, listing: Listing) {
  spec before = old @listings
  claim identical(@listings[0], listing)

  // Every dish that was there is still there, as it was.
  claim identical(@listings[1..], before[..])

  @listings.insert(0, listing)
}

// The order that the menu is read in: the latest dish, and then the others from the highest score.
pub fn Menu.ranked(self) -> List<Listing> {
  claim is_permutation(result, @listings)
  claim if not @listings.is_empty() { identical(result[0], @listings[0]) }
  claim every i in 2..result.size { result[i - 1].score >= result[i].score }

  // Dishes that have the same score stay newest first.
  claim if not @listings.is_empty() {
    keeps_ties(result[1..], @listings[1..], (a, b) => a.score > b.score)
  }

  latest = @listings.first() else return []
  [latest] + @listings[1..].sorted_by(it => -it.score)
}

// Names the sauces that reached the plate, as in "with basil oil and chili coulis".
pub fn Listing.garnish(self) -> Text {
  var sauces = Set<Sauce>()
  for splash in @plating.splashes {
    dabs = splash.strokes.flat_map(stroke => stroke.dabs)
    if dabs.any(dab => dab.at.length() - dab.radius < plate_radius) { sauces.add(splash.sauce) }
  }

  var names: List<Text> = sauces.keys().map(sauce => sauce.name_on_menu)
  last = names.pop() else return ""
  if names.is_empty() { "with {last}" } else { "with {names.join(", ")} and {last}" }
}
