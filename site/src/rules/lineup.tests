import ./survey { survey }

fn tables_from(first: TableNumber) -> List<Int> {
  var critics: List<Critic> = [Critic(first)]
  for i in 0..4 {
    critics.push(Critic(next_table(critics[i], critics.map(it => it.dream.dish))))
  }

  critics.map(critic => Int(critic.table_number))
}

test "a season's first table settles the other four" {
  set_time_limit(120s)
  expect tables_from(8) == [8, 9, 10, 17, 33]
  expect tables_from(99_990) == [99_990, 99_992, 99_993, 99_999, 6]
  expect tables_from(47_061) == [47_061, 47_071, 47_074, 47_116, 47_353]
}

test "a critic who would give exactly 50 is passed over" {
  expect judge(Critic(13).taste, Critic(8).ideal()).score == 50
  expect tables_from(6) == [6, 7, 8, 18, 47]
}

// It invents every critic on the way, and doesn't ask first what they'd order.
fn slow_next_table(previous: Critic, had: [Dish]) -> Int {
  secret = survey(previous.dream) else panic("the dream has no sauce")
  var table: TableNumber = previous.table_number
  loop {
    table = if table == 99_999 { 1 } else { table + 1 }
    critic = Critic(table)
    score = judge(critic.taste, secret.readings()).score
    if had.all(dish => dish != critic.dream.dish) and score < 50 { return table }
  }
}

test "the search agrees with a slow one" (table: TableNumber, other: Dish) {
  set_time_limit(120s)
  previous = Critic(table)
  had = [other, previous.dream.dish]
  expect next_table(previous, had) == slow_next_table(previous, had)
}
