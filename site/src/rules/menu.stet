// The menu, which has the best plate from each sitting.
import json { Json }
import ./critic { TableNumber }
import ./dish { plate_radius }
import ./plating { Plating }
import ./sauce { Sauce }
import ./sitting { Sitting }
import ./write_up { write_up }

pub const menu_length = 12

// A listing keeps its own copy of the critic's words, so it stays as it was if the game changes.
pub data Listing is Json {
  plating: Plating,
  score: Size,
  table_number: TableNumber,
  critic: Text,
  quote: Text,
}

// The newest listing is first.
pub data Menu is Json { listings: List<Listing> = [] }

// Returns none until the critic has finished.
pub fn listing_for(sitting: Sitting) -> Listing? {
  claim (result is none) == not sitting.is_over()
  claim if result is some(listing) {
    (every plate in sitting.served { plate.review.score <= listing.score })
      and any plate in sitting.served {
        identical(plate.plating, listing.plating) and plate.review.score == listing.score
      }
  }

  // Of plates that tie it's the earliest, and it's credited to the critic who reviewed it.
  claim if result is some(listing) and sitting.best() is some(best) {
    identical(listing.plating, sitting.served[best].plating)
      and listing.table_number == sitting.critic.table_number
      and listing.critic == sitting.critic.name
  }

  if not sitting.is_over() { return none }
  best = try sitting.best()
  plate = sitting.served[best]
  Listing {
    plating: plate.plating,
    score: plate.review.score,
    table_number: sitting.critic.table_number,
    critic: sitting.critic.name,
    quote: write_up(sitting.critic, plate, best).headline,
  }
}

// On a full menu, the lowest score makes room. If several share it, the oldest goes.
pub fn Menu.add(edit self, listing: Listing) {
  spec before = old @listings
  claim identical(@listings[0], listing)

  // Every dish that was there is still there, as it was.
  claim identical(@listings[1..], before[..])
  claim if before.size < 12 {
    identical(@listings[1..], before[..])
  } else {
    @listings.size == before.size and any gone in 0..before.size {
      is_oldest_of_weakest(before, gone)
        and identical(@listings[1..], before[..gone] + before[gone + 1..])
    }
  }

  // Of the dishes that were there, none is dropped while a worse one stays. The new one may be
  // worse.
  claim every dish in before {
    (any j in 1..@listings.size { identical(@listings[j], dish) })
      or every other in before { dish.score <= other.score }
  }

  if @listings.size >= menu_length { _ = @listings.remove(weakest(@listings)) }
  @listings.insert(0, listing)
}

spec fn is_oldest_of_weakest(listings: [Listing], at: Int) -> Bool {
  0 <= at < listings.size and every i, other in listings {
    listings[at].score < other.score or (listings[at].score == other.score and i <= at)
  }
}

fn weakest(listings: [Listing]) -> Int {
  require not listings.is_empty()
  claim 0 <= result < listings.size
  claim is_oldest_of_weakest(listings, result)

  var found = 0
  for i, listing in listings {
    if listing.score <= listings[found].score { found = i }
  }

  found
}

// Names the sauces that reached the plate, as in "with basil oil and chili coulis".
pub fn Listing.garnish(self) -> Text {
  var sauces = Set<Sauce>()
  for splash in @plating.splashes {
    dabs = splash.strokes.flat_map(stroke => stroke.dabs)
    if dabs.any(dab => dab.at.length() - dab.radius < plate_radius) { sauces.add(splash.sauce) }
  }

  var names: List<Text> = sauces.keys().map(sauce => sauce.name_on_menu)
  last = names.pop() else return ""
  if names.is_empty() { "with {last}" } else { "with {names.join(", ")} and {last}" }
}
