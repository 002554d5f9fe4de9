// Gives optional needs what the required ones have left.

import ./allocation { Allocation, Portion }
import ./recipe { Need, Penalty, Recipe, Substitutions }
import ./score { Score }
import ./stock { Stock }

// Adds the optional needs to an allocation of the required ones. Each takes all that it can before
// the next has any.
pub fn serve(
  take allocation: Allocation,
  recipe: Recipe,
  substitutions: Substitutions,
  stock: Stock,
) -> Allocation {
  if not recipe.needs.any(need => need.is_optional) { return allocation }

  var used = Map<Text, Int>()
  for portion in allocation.portions {
    if portion.supply is some(name) { used.get_or_insert(name, 0) += portion.quantity }
  }

  for at, need in recipe.needs {
    if not need.is_optional { continue }
    allocation.portions.append(portions_for(at, need, substitutions, stock, edit used))
  }

  // The sort is stable, so a need's portions stay in the order in which it took them.
  allocation.portions.sort_by(portion => portion.need)
  allocation
}

fn portions_for(
  at: Size,
  need: Need,
  substitutions: Substitutions,
  stock: Stock,
  edit used: Map<Text, Int>,
) -> List<Portion> {
  var portions = List<Portion>()
  var rest = Portion {
    need: at,
    ingredient: need.ingredient,
    supply: none,
    quantity: need.quantity,
    unit_cost: Score {},
    is_optional: true,
  }

  for choice in choices(need, substitutions) {
    edit taken = used.get_or_insert(choice.supply, 0)
    quantity = min(rest.quantity, stock.quantity(choice.supply) - taken)
    if quantity == 0 { continue }

    portions.push(Portion {
      ..rest,
      supply: choice.supply,
      quantity,
      waived_penalty: choice.penalty,
    })

    taken += quantity
    rest.quantity -= quantity
  }

  if rest.quantity > 0 { portions.push(rest) }
  portions
}

data Choice { supply: Text, penalty: Penalty }

// Returns what could supply a need, in order of preference.
fn choices(need: Need, substitutions: Substitutions) -> List<Choice> {
  substitutes = substitutions.replacing(need.ingredient)
    .map(swap => Choice { supply: swap.substitute, penalty: swap.penalty })
    .sorted_by(choice => (choice.penalty, choice.supply[..]))

  [Choice { supply: need.ingredient, penalty: 0 }] + substitutes
}
