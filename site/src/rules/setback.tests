import ./critic { Critic, TableNumber }
import ./helpers { docket, plate_for }

// Each plate's score, and then its line if it has one.
fn told(table: TableNumber, plates: Str) -> List<Text> {
  var sitting = Sitting(Critic(table))
  for letter in plates.chars {
    expect sitting.serve(plate_for(sitting.critic, letter), docket)
  }

  List.filled_by(sitting.served.size, i => {
    score = sitting.served[i].review.score
    if setback_on(sitting, i) is some(setback) { "{score} {setback.describe()}" } else { "{score}" }
  })
}

test "there's no line until a mark falls, and then one line though two fell" {
  expect told(8, "ABC") == ["25", "76", "27 You've gone backward on balance, from 40 marks to 2."]
}

test "a plate is compared only with the one just before" {
  expect told(8, "BAC") == ["76", "25 You've gone backward on balance, from 40 marks to 0.", "27"]
}

test "a higher total doesn't excuse a fall" {
  expect told(51, "AB") == ["44", "54 You've gone backward on empty space, from 25 marks to 15."]
}

test "the largest fall is named, and of equal ones the earliest" {
  expect told(12, "BA") == ["61", "22 You've gone backward on empty space, from 25 marks to 0."]
  expect told(2075, "BA") == ["54", "14 You've gone backward on balance, from 20 marks to 0."]
}

test "a fall of one mark counts, and the same plate again has no line" {
  expect told(1083, "CAA") == ["20", "19 You've gone backward on balance, from 1 mark to 0.", "19"]
}

test "each mark has its name" {
  expect Aspect.all.map(aspect => Setback { aspect, from: 2, to: 1 }.describe()) == [
    "You've gone backward on balance, from 2 marks to 1.",
    "You've gone backward on empty space, from 2 marks to 1.",
    "You've gone backward on stray spots, from 2 marks to 1.",
    "You've gone backward on longest sweep, from 2 marks to 1.",
  ]
}
