// Gives optional needs what the required ones have left.

import ./allocation { Allocation, Portion }
import ./recipe { Need, Recipe }
import ./score { Score }
import ./stock { Stock }

// Adds the optional needs to an allocation of the required ones. Each takes all that it can before
// the next has any.
pub fn serve(take allocation: Allocation, recipe: Recipe, stock: Stock) -> Allocation {
  if not recipe.needs.any(need => need.is_optional) { return allocation }

  var used = Map<Text, Int>()
  for portion in allocation.portions {
    if portion.supply is some(name) { used.get_or_insert(name, 0) += portion.quantity }
  }

  for at, need in recipe.needs {
    if need.is_optional {
      allocation.portions.append(portions_for(at, need, stock, edit used))
    }
  }

  allocation.portions.sort_by(portion => portion.need)
  allocation
}

fn portions_for(at: Size, need: Need, stock: Stock, edit used: Map<Text, Int>) -> List<Portion> {
  var portions = List<Portion>()
  var rest = Portion {
    need: at,
    ingredient: need.ingredient,
    supply: none,
    quantity: need.quantity,
    unit_cost: Score {},
    is_optional: true,
  }

  edit taken = used.get_or_insert(need.ingredient, 0)
  quantity = min(rest.quantity, stock.quantity(need.ingredient) - taken)
  if quantity > 0 {
    portions.push(Portion { ..rest, supply: need.ingredient, quantity })
    taken += quantity
    rest.quantity -= quantity
  }

  if rest.quantity > 0 { portions.push(rest) }
  portions
}
