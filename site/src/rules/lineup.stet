// Who comes next in a season.
import ./aspect { Readings }
import ./critic { Critic, TableNumber, last_table, order_at }
import ./dish { Dish }
import ./review { judge }
import ./taste { Taste }

// Whether a critic with this taste disagrees with the one whose secret plate has these readings.
pub fn disagrees(taste: Taste, ideal: Readings) -> Bool {
  claim result == (judge(taste, ideal).score <= 49)

  judge(taste, ideal).score < 50
}

pub fn may_follow(critic: Critic, previous: Critic, had: [Dish]) -> Bool {
  not had.has(critic.dream.dish) and disagrees(critic.taste, previous.ideal())
}

// The next table up whose critic may follow `previous`, in a season that has had these dishes.
pub fn next_table(previous: Critic, had: [Dish]) -> TableNumber {
  claim may_follow(Critic(result), previous, had)

  // Nobody who could have come is passed over.
  claim every table: TableNumber {
    if 0 < steps_up(previous.table_number, table) < steps_up(previous.table_number, result) {
      is_unsuitable(table, previous, had)
    }
  }

  ideal = previous.ideal()
  for steps in 1..last_table {
    table: TableNumber = (previous.table_number + steps - 1) % last_table + 1
    if not had.has(order_at(table)) and disagrees(Critic(table).taste, ideal) { return table }
  }

  panic("slow/every_table.stet finds five critics for every season")
}

spec fn is_unsuitable(table: TableNumber, previous: Critic, had: [Dish]) -> Bool {
  if Critic(table) returns critic {
    if may_follow(critic, previous, had) returns may { not may }
  }
}

spec fn steps_up(from: TableNumber, to: TableNumber) -> Int {
  if to >= from { to - from } else { 99_999 - from + to }
}
