// How far an allocation is from the recipe as written.

// Lower is better. Scores compare by their fields in order, so no saving in penalties makes up for
// any shortfall.
pub data Score {
  shortfall: Int = 0,  // The units that are short, each times its need's weight.
  penalty: Int = 0,    // The units that are swapped, each times its substitution's penalty.
  swapped: Int = 0,    // The units that are swapped, so that even a free swap is a last resort.
}

Score is Ordered

internal fn Score.plus(self, other: Score) -> Score {
  Score {
    shortfall: @shortfall + other.shortfall,
    penalty: @penalty + other.penalty,
    swapped: @swapped + other.swapped,
  }
}

internal fn Score.minus(self, other: Score) -> Score {
  Score {
    shortfall: @shortfall - other.shortfall,
    penalty: @penalty - other.penalty,
    swapped: @swapped - other.swapped,
  }
}

internal fn Score.times(self, units: Int) -> Score {
  Score { shortfall: @shortfall * units, penalty: @penalty * units, swapped: @swapped * units }
}

// Names a field, so that a claim can say the same of all three.
internal type Part = shortfall | penalty | swapped

internal spec fn Score.part(self, part: Part) -> Int {
  match part {
    :shortfall => @shortfall
    :penalty => @penalty
    :swapped => @swapped
  }
}

// Whether a score with these fields, which may be of any size, is at least zero.
internal spec fn is_at_least_zero(shortfall: Int, penalty: Int, swapped: Int) -> Bool {
  shortfall > 0 or (shortfall == 0 and (penalty > 0 or (penalty == 0 and swapped >= 0)))
}

expect Score { penalty: 1000 } < Score { shortfall: 1 }
expect Score { swapped: 1000 } < Score { penalty: 1 }
