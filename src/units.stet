// The units in which distances are printed. Everything else is worked out in whole metres.

pub type Units = m | km | mi

// A distance as it's printed. It counts whole metres, or hundredths of a kilometre or a mile.
pub data Rounded { units: Units, count: Int }

const millimetres_per_mile = 1_609_344

// The count of the nearest whole metre, or hundredth of a kilometre or a mile. A half goes up.
pub spec fn Units.nearest_count(self, metres: Int) -> Int {
  match self {
    :m => metres
    :km => (metres + 5) / 10
    :mi => (metres * 100_000 + 804_672) / 1_609_344
  }
}

pub fn Units.round(self, metres: Int) -> Rounded {
  claim result.units == self
  claim if metres >= 0 { result.count == @nearest_count(metres) }

  // Nobody is told a distance that's out by more than half a hundredth: 5 m, or 8.04672 m.
  claim if self is :km { (result.count * 10 - metres).abs() <= 5 }
  claim if self is :mi {
    (result.count * 1_609_344 - metres * 100_000).abs() <= 804_672
  }

  count = match self {
    :m => some(metres)
    :km => metres.mul_div(100, 1000, :half_up)
    :mi => metres.mul_div(100 * 1000, millimetres_per_mile, :half_up)
  }

  Rounded { units: self, count: count else panic("rounding never makes a number larger") }
}

type Hundredths = Decimal(2)

// The digits, without the units' name.
pub fn Rounded.figure(self) -> Text {
  if @units is :m { "{@count}" } else { Hundredths.units(@count).text() }
}
