// Gives optional needs what the required ones have left.

part proofs/serving

import ./allocation { Allocation, Portion }
import ./recipe { Need, Penalty, Recipe, Substitutions }
import ./rules
import ./score { Part, Score }
import ./stock { Stock }

// Adds the optional needs to an allocation of the required ones. Each takes all that it can before
// the next has any.
pub fn serve(
  take allocation: Allocation,
  recipe: Recipe,
  substitutions: Substitutions,
  stock: Stock,
) -> Allocation {
  proved require rules.is_best(allocation, recipe, substitutions, stock)
  proved require rules.are_required(allocation.portions)

  claim rules.is_best(result, recipe, substitutions, stock)
  claim rules.serves_optional(result.portions, recipe, substitutions, stock)
  claim rules.units_short(result.portions) == rules.units_short((old allocation).portions)

  if not recipe.needs.any(need => need.is_optional) { return allocation }

  var used = Map<Text, Int>()
  for done, portion in allocation.portions {
    invariant every name: Text {
      tallied(used, name) == rules.used(allocation.portions[..done], name)
    }

    if portion.supply is some(name) { used.get_or_insert(name, 0) += portion.quantity }
  }

  spec required = allocation.portions
  for at, need in recipe.needs {
    invariant every name: Text { tallied(used, name) == rules.used(allocation.portions, name) }
    invariant is_served_before(at, allocation.portions, required, recipe, substitutions, stock)

    if not need.is_optional { continue }
    portions = portions_for(at, need, substitutions, stock, edit used)
    proof serving_one_more(
      at, allocation.portions, portions, required, recipe, substitutions, stock,
    )
    allocation.portions.append(portions)
  }

  spec unsorted = allocation.portions

  // The sort is stable, so a need's portions stay in the order in which it took them.
  allocation.portions.sort_by(portion => portion.need)
  proof order_is_ignored(unsorted, allocation.portions, required, recipe, substitutions, stock)
  allocation
}

fn portions_for(
  at: Size,
  need: Need,
  substitutions: Substitutions,
  stock: Stock,
  edit used: Map<Text, Int>,
) -> List<Portion> {
  proved require every name: Text { tallied(used, name) <= stock.quantity(name) }

  claim every portion in result { is_for(portion, at, need, substitutions) }
  claim result.sum(portion => portion.quantity) == need.quantity
  claim every name: Text {
    tallied(used, name) == tallied(old used, name) + rules.used(result, name)
      and tallied(used, name) <= stock.quantity(name)
  }

  claim if result.any(portion => portion.supply is none) {
    every name: Text {
      if rules.suits(name, need.ingredient, substitutions) {
        tallied(used, name) == stock.quantity(name)
      }
    }
  }

  var portions = List<Portion>()
  var rest = Portion {
    need: at,
    ingredient: need.ingredient,
    supply: none,
    quantity: need.quantity,
    unit_cost: Score {},
    is_optional: true,
  }

  preferred = choices(need, substitutions)
  for done, choice in preferred {
    invariant every portion in portions {
      is_for(portion, at, need, substitutions) and portion.supply is not none
    }

    invariant portions.sum(portion => portion.quantity) + rest.quantity == need.quantity
    invariant every name: Text {
      tallied(used, name) == tallied(old used, name) + rules.used(portions, name)
        and tallied(used, name) <= stock.quantity(name)
    }

    invariant rest.quantity == 0 or every tried in preferred[..done] {
      tallied(used, tried.supply) == stock.quantity(tried.supply)
    }

    edit taken = used.get_or_insert(choice.supply, 0)
    quantity = min(rest.quantity, stock.quantity(choice.supply) - taken)
    if quantity == 0 { continue }

    portions.push(Portion {
      ..rest,
      supply: choice.supply,
      quantity,
      waived_penalty: choice.penalty,
    })

    taken += quantity
    rest.quantity -= quantity
  }

  if rest.quantity > 0 { portions.push(rest) }
  portions
}

data Choice { supply: Text, penalty: Penalty }

// Returns what could supply a need, in order of preference.
fn choices(need: Need, substitutions: Substitutions) -> List<Choice> {
  claim every choice in result {
    (choice.supply == need.ingredient and choice.penalty == 0)
      or any swap in substitutions.replacing(need.ingredient) {
        swap.substitute == choice.supply and swap.penalty == choice.penalty
      }
  }

  claim every name: Text {
    if rules.suits(name, need.ingredient, substitutions) {
      any choice in result { choice.supply == name }
    }
  }

  substitutes = substitutions.replacing(need.ingredient)
    .map(swap => Choice { supply: swap.substitute, penalty: swap.penalty })
    .sorted_by(choice => (choice.penalty, choice.supply[..]))

  [Choice { supply: need.ingredient, penalty: 0 }] + substitutes
}
