import ./review { Verdict }

fn after(verdicts: [(Size, Verdict)]) -> Text {
  var hunch = Hunch {}
  for (reading, verdict) in verdicts {
    hunch.learn(Mark { aspect: :sweep, reading, verdict, points: 0, worth: 20 })
  }

  hunch.describe(:sweep)
}

test "the notes keep the tightest bounds, in whatever order they came" {
  expect after([]) == "No idea yet"
  expect after([(80, :too_low), (30, :too_low)]) == "Wants more than 80 mm"
  expect after([(200, :too_high), (250, :too_high)]) == "Wants under 200 mm"
  expect after([(250, :too_high), (30, :too_low), (200, :too_high)])
    == "Wants between 30 and 200 mm"
  expect after([(150, :just_right), (30, :too_low)]) == "Liked 150 mm"
  expect after([(150, :just_right), (160, :just_right)]) == "Liked 160 mm"
}
