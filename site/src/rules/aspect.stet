// The four things that a critic measures on a plate.
import json { Json }

// `patience` is how far a reading can stray from a critic's liking before it earns nothing.
pub table Aspect | label: Str      | patience: Int {
  balance        | "Balance"       | 40
  space          | "Empty space"   | 8
  spots          | "Stray spots"   | 15
  sweep          | "Longest sweep" | 100
}

pub Aspect is Json

// What was measured on one plate, in whole numbers.
pub data Readings {
  // How far the sauce's center of weight is from the middle of the plate, in millimeters.
  balance: Size,
  // The percentage of the plate that has neither food nor sauce on it.
  space: Size,
  // How many small drops lie by themselves.
  spots: Size,
  // The length of the longest unbroken stretch of sauce, in millimeters.
  sweep: Size,
}

pub fn Readings.get(self, aspect: Aspect) -> Size {
  claim result == [@balance, @space, @spots, @sweep][Int(aspect)]

  match aspect {
    :balance => @balance
    :space => @space
    :spots => @spots
    :sweep => @sweep
  }
}

// Writes a reading with its unit.
pub fn Aspect.amount(self, reading: Int) -> Text {
  claim if self is :balance | :sweep { result == "{reading} mm" }
  claim if self == :space { result == "{reading}%" }
  claim if self == :spots { result.starts_with(decimal_with_commas(reading) + " spot") }

  match self {
    :balance | :sweep => "{reading} mm"
    :space => "{reading}%"
    :spots => reading.with_noun("spot", "spots")
  }
}
