// Inventing a critic tries dreams until one lands on the plate, and no proof says that it stops,
// that their taste fits the gauges, or that a season can find its five critics. There are only so
// many tables, so this seats them all. It takes a few minutes of processor time:
//     stet build slow/every_table.stet && tmp/every_table
import parallel
import /site/src/rules/aspect { Readings }
import /site/src/rules/critic { Critic, TableNumber, last_table }
import /site/src/rules/dish { Dish }
import /site/src/rules/gauge { fits_gauges }
import /site/src/rules/lineup { disagrees }
import /site/src/rules/taste { Taste }

data Seated { dish: Dish, taste: Taste, ideal: Readings }

fn main() -> u8 {
  tables: List<TableNumber> = List.filled_by(last_table, i => i + 1)
  critics = parallel.map(tables, table => {
    critic = Critic(table)
    Seated { dish: critic.dream.dish, taste: critic.taste, ideal: critic.ideal() }
  })

  Console.print("Seated a critic at each of {critics.size.with_commas()} tables.")
  var is_sound = true, slowest_table = 0, most_invented = 0
  for i, table in tables {
    if not fits_gauges(critics[i].taste) {
      Console.print("The taste at table {table} doesn't fit the gauges.")
      is_sound = false
    }

    invented = longest_search(critics, i) else {
      Console.print("A season from table {table} runs out of critics.")
      return 1
    }

    if invented > most_invented { (slowest_table, most_invented) = (table, invented) }
  }

  Console.print("The longest search invents {most_invented} critics, from table {slowest_table}.")
  if is_sound { 0 } else { 1 }
}

// The most critics that any one search has to invent, in the season that opens with `first`.
fn longest_search(critics: [Seated], first: Int) -> Int? {
  var had: List<Dish> = [critics[first].dish], previous = first, most = 0
  while had.size < 5 {
    var next = previous, invented = 0
    loop {
      next = (next + 1) % critics.size
      if next == previous { return none }
      if had.has(critics[next].dish) { continue }
      invented += 1
      if disagrees(critics[next].taste, critics[previous].ideal) { break }
    }

    had.push(critics[next].dish)
    (previous, most) = (next, max(most, invented))
  }

  most
}
