// Where a reading goes on the gauges in the chef's notes.
import ./aspect { Aspect }
import ./taste { Taste }

// The ends of a gauge are the same for every critic, so they give nothing away.
pub data Scale { least: Int, most: Int, low_word: Str, high_word: Str }

pub table scale_of(aspect: Aspect) -> Scale {
  :balance => Scale { least: 0, most: 140, low_word: "centered", high_word: "lopsided" }
  :space   => Scale { least: 60, most: 95, low_word: "crowded", high_word: "bare" }
  :spots   => Scale { least: 0, most: 80, low_word: "spotless", high_word: "spattered" }
  :sweep   => Scale { least: 0, most: 350, low_word: "short", high_word: "long" }
}

// How far along its gauge a reading goes, as a percentage.
pub fn position(aspect: Aspect, reading: Int) -> Int {
  scale = scale_of(aspect)
  ((reading - scale.least) * 100 / (scale.most - scale.least)).clamp(0, 100)
}

// Whether each gauge has room for all that a critic likes, and for a miss on either side of it.
pub fn fits_gauges(taste: Taste) -> Bool {
  Aspect.all.all(aspect => {
    (liking, scale) = (taste.get(aspect), scale_of(aspect))
    scale.least <= max(liking.low - 1, 0) and liking.high + 1 <= scale.most
  })
}
