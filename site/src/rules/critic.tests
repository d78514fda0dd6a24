import ./aspect { Aspect }
import ./review { judge }

test "a table always seats the same critic, who gives their dream full marks" (table: TableNumber) {
  critic = Critic(table)
  expect critic == Critic(table) and critic.dream.splashes.size <= 6
  found = survey(critic.dream) else panic("the dream has no sauce")
  expect judge(critic.taste, found.readings()).score == 100
}

test "critics disagree, so that no plate suits most of them" {
  critics = List.filled_by(40, i => Critic(i + 1))
  for aspect in Aspect.all {
    expect critics.any(critic => critic.taste.obsession() == aspect)
  }

  for chef in critics {
    readings = (survey(chef.dream) else panic("the dream has no sauce")).readings()
    expect critics.count(critic => judge(critic.taste, readings).score >= 90) <= 10
  }
}
