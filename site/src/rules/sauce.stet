// The sauces, and how each one behaves in the air.
import json { Json }

// - `spread` is the area that a spoonful covers, in square millimeters.
// - `reach` is how far a gentle strand stretches before it breaks, in millimeters.
// - `spatter` is how fast a drop jumps aside when it breaks off, in millimeters a second.
pub table Sauce | name_on_menu: Str | nature: Str | spread: F64 | reach: F64 | spatter: F64 {
  beetroot      | "beetroot purée"  | "thick"     | 2400.0      | 400.0      | 14.0
  saffron       | "saffron cream"   | "silky"     | 1650.0      | 330.0      | 26.0
  balsamic      | "balsamic glaze"  | "stringy"   | 900.0       | 520.0      | 20.0
  chili         | "chili coulis"    | "splashy"   | 1100.0      | 170.0      | 55.0
  basil         | "basil oil"       | "runny"     | 650.0       | 75.0       | 80.0
}

pub Sauce is Json
