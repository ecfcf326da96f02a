// The units in which distances are printed. Everything else is worked out in whole metres.

pub type Units = m | km | mi

const millimetres_per_mile = 1_609_344

// The nearest whole metre, or hundredth of a kilometre or a mile. A half goes up.
pub spec fn Units.nearest(self, metres: Int) -> Int {
  match self {
    :m => metres
    :km => (metres + 5) / 10
    :mi => (metres * 100_000 + 804_672) / 1_609_344
  }
}

// A distance as it's printed: a count of whole metres, or of hundredths of a kilometre or a mile.
pub fn Units.round(self, metres: Int) -> Int {
  claim if metres >= 0 { result == @nearest(metres) }

  // Nobody is told a distance that's out by more than half a hundredth: 5 m, or 8.04672 m.
  claim if self is :km { (result * 10 - metres).abs() <= 5 }
  claim if self is :mi { (result * 1_609_344 - metres * 100_000).abs() <= 804_672 }

  rounded = match self {
    :m => some(metres)
    :km => metres.mul_div(100, 1000, :half_up)
    :mi => metres.mul_div(100 * 1000, millimetres_per_mile, :half_up)
  }

  rounded else panic("rounding never makes a number larger")
}

type Hundredths = Decimal(2)

// The digits of a distance that `round` gave, or of a sum of those.
pub fn Units.figure(self, rounded: Int) -> Text {
  if self is :m { "{rounded}" } else { Hundredths.units(rounded).text() }
}

pub fn Units.convert(self, metres: Int) -> Text { @figure(@round(metres)) }
