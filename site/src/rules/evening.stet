// One critic after another, each of whom stays until they've finished.
import ./critic { Critic }
import ./menu { SavedDish, dish_for }
import ./plating { Plating }
import ./sitting { Docket, Sitting }
import ./survey { survey }

// Wherever the menu is kept.
pub port MenuBook {
  add(dish: SavedDish) keeps
}

pub type Evening { pub readonly sitting: Sitting }
  // Until a sitting is over, its critic stays, and no plate is taken back.
  claim every method {
    if not old @sitting.is_over() {
      identical(@sitting.critic, old @sitting.critic)
        and old @sitting.served.size <= @sitting.served.size
        and every i, plate in old @sitting.served { identical(@sitting.served[i], plate) }
    }
  }
  // A dish goes on the menu as its sitting ends, once, and at no other time.
  claim every method {
    MenuBook.add.calls.size
      == (if @sitting.is_over() and not old @sitting.is_over() { 1 } else { 0 })
  }
  claim every method {
    every MenuBook.add(dish) returned _ { identical(some(dish), dish_for(@sitting)) }
  }

pub fn Evening.new(critic: Critic) -> Evening {
  claim identical(result.sitting.critic, critic) and result.sitting.served.is_empty()

  Evening { sitting: Sitting(critic) }
}

// Returns false if the critic has finished, or if there's no sauce on the plate.
pub fn Evening.serve(edit self, plating: Plating, docket: Docket) -> Bool {
  claim result == (not old @sitting.is_over() and survey(plating) is not none)
  claim @sitting.served.size == old @sitting.served.size + (if result { 1 } else { 0 })
  claim if result {
    identical(@sitting.served[@sitting.served.size - 1].plating, plating)
  }

  if not @sitting.serve(plating, docket) { return false }
  if dish_for(@sitting) is some(dish) { MenuBook.add(dish) }
  true
}

// Returns false if the present critic hasn't finished.
pub fn Evening.seat(edit self, critic: Critic) -> Bool {
  claim result == old @sitting.is_over()
  claim if result {
    identical(@sitting.critic, critic) and @sitting.served.is_empty()
  } else {
    identical(@sitting, old @sitting)
  }

  if not @sitting.is_over() { return false }
  @sitting = Sitting(critic)
  true
}
