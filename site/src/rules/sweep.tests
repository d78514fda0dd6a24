import ./helpers { measure, stroke_through }

test "the longest sweep is measured along its bends" {
  bent = stroke_through(3.0, [(-60.0, -70.0), (-20.0, -100.0), (60.0, -100.0)])
  straight = stroke_through(3.0, [(-62.0, 90.0), (62.0, 90.0)])
  expect measure([straight, bent])?.sweep == 130
}

test "a sweep that turns back counts again once it's clear of its own sauce" {
  hairpin = [(-50.0, -80.0), (50.0, -80.0), (50.0, -90.0), (-50.0, -90.0)]
  expect measure([stroke_through(3.0, hairpin)])?.sweep == 210

  // In a ribbon 24 mm wide, the way back is hidden. It's the way out and the turn that count.
  expect measure([stroke_through(12.0, hairpin)])?.sweep == 110

  // This is 190 mm in all, and 3 are lost as it runs into the ribbon that it crosses.
  crossing = [(-50.0, -80.0), (20.0, -80.0), (20.0, -110.0), (-20.0, -110.0), (-20.0, -60.0)]
  expect measure([stroke_through(2.5, crossing)])?.sweep == 187
}

type Stop = Int where -80 <= it <= 80
type Stops = List<Stop> where 1 <= it.size <= 12
type RibbonRadius = Int where 2 <= it <= 12

test "a straight ribbon is as long as it looks, however often the sauce went to and fro" (
  stops: Stops,
  radius: RibbonRadius,
) {
  ribbon = stroke_through(F64(radius), stops.map(x => (F64(x), -90.0)))
  sweep = measure([ribbon])?.sweep else panic("the ribbon is on the plate")
  span = (stops.max() else 0) - (stops.min() else 0)

  // At each end, a last stretch may be hidden in the sauce that was already there.
  expect span - 2 * radius <= sweep <= span
}
