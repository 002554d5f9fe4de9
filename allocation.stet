// How the stock is shared out among one recipe's needs.

import ./recipe { Penalty, Quantity }
import ./score { Score }

// Each need is divided into portions, which are in the order of the needs. None of them is empty.
pub data Allocation { recipe: Text, score: Score, portions: List<Portion> }

pub data Portion {
  need: Size,        // The need's position in its recipe.
  ingredient: Text,  // What the recipe asks for.
  supply: Text?,     // What's taken from stock, or none if this portion is short or left out.
  quantity: Quantity,
  unit_cost: Score,  // What each unit adds to the score.
  is_optional: Bool = false,

  // The declared penalty for each unit of an optional need's substitute. It's kept out of the
  // score, or else having the substitute in stock would score worse than going without.
  waived_penalty: Penalty = 0,
}

pub data Swap {
  substitute: Text,
  replaces: Text,
  quantity: Quantity,
  penalty: Penalty,           // This is for each unit.
  is_optional: Bool = false,  // A swap for an optional need isn't in the score.
}

pub data Shortage { ingredient: Text, quantity: Quantity }

// The units of an optional need that the recipe goes without.
pub data LeftOut { ingredient: Text, quantity: Quantity }

pub fn Allocation.is_complete(self) -> Bool { @score.shortfall == 0 }

pub fn Allocation.swaps(self) -> List<Swap> {
  spec swapped = @portions.filter(portion => portion.is_swap())
  claim result.size == swapped.size and every at, swap in result { swap.shows(swapped[at]) }

  @portions.filter_map(portion => {
    substitute = try portion.supply
    if substitute == portion.ingredient { return none }
    Swap {
      substitute,
      replaces: portion.ingredient,
      quantity: portion.quantity,
      penalty: portion.unit_cost.penalty + portion.waived_penalty,
      is_optional: portion.is_optional,
    }
  })
}

pub fn Allocation.shortages(self) -> List<Shortage> {
  @portions
    .filter(portion => portion.is_short())
    .map(portion => Shortage { ingredient: portion.ingredient, quantity: portion.quantity })
}

pub fn Allocation.left_out(self) -> List<LeftOut> {
  @portions
    .filter(portion => portion.is_left_out())
    .map(portion => LeftOut { ingredient: portion.ingredient, quantity: portion.quantity })
}

pub fn Portion.is_short(self) -> Bool { @supply is none and not @is_optional }

pub fn Portion.is_left_out(self) -> Bool { @supply is none and @is_optional }

internal spec fn Portion.is_swap(self) -> Bool { @supply is not none and @supply != @ingredient }

internal spec fn Swap.shows(self, portion: Portion) -> Bool {
  portion.supply == @substitute
    and portion.ingredient == @replaces
    and portion.quantity == @quantity
    and portion.unit_cost.penalty + portion.waived_penalty == @penalty
    and portion.is_optional == @is_optional
}
