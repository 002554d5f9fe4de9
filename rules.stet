// What makes an allocation right, in the user's terms. The claims are written with these
// definitions, which are never compiled.

part proofs/completeness

import ./allocation { Allocation, Portion, Shortage }
import ./purchase { Purchase }
import ./recipe { Need, Recipe, Substitution, Substitutions }
import ./score { Part, Score, is_at_least_zero }
import ./stock { Stock }

// A need may go short, have its own ingredient, or have a substitute that was declared for it.
pub spec fn is_offered(
  need: Need,
  substitutions: Substitutions,
  supply: Text?,
  cost: Score,
) -> Bool {
  taken = supply else return cost == Score { shortfall: need.weight }
  (taken == need.ingredient and cost == Score {})
    or any swap in substitutions.replacing(need.ingredient) {
      swap.substitute == taken and cost == Score { penalty: swap.penalty, swapped: 1 }
    }
}

// An optional need has the same choices, but none of them adds to the score.
pub spec fn is_offered_free(need: Need, substitutions: Substitutions, portion: Portion) -> Bool {
  portion.unit_cost == Score {}
    and (((portion.supply is none or portion.supply == need.ingredient)
        and portion.waived_penalty == 0)
      or any swap in substitutions.replacing(need.ingredient) {
        portion.supply == swap.substitute and portion.waived_penalty == swap.penalty
      })
}

pub spec fn is_permitted(portion: Portion, recipe: Recipe, substitutions: Substitutions) -> Bool {
  need = recipe.needs.get(portion.need) else return false
  portion.quantity > 0
    and portion.ingredient == need.ingredient
    and portion.is_optional == need.is_optional
    and if need.is_optional {
      is_offered_free(need, substitutions, portion)
    } else {
      portion.waived_penalty == 0
        and is_offered(need, substitutions, portion.supply, portion.unit_cost)
    }
}

pub spec fn is_short(portion: Portion) -> Bool {
  portion.supply is none and not portion.is_optional
}

pub spec fn is_left_out(portion: Portion) -> Bool { portion.supply is none and portion.is_optional }

pub spec fn supplied_or_short(portions: [Portion], need: Int) -> Int {
  portions.sum(portion => if portion.need == need { portion.quantity } else { 0 })
}

pub spec fn used(portions: [Portion], ingredient: Text) -> Int {
  portions.sum(portion => if portion.supply == ingredient { portion.quantity } else { 0 })
}

pub spec fn gone_short(portions: [Portion], name: Text) -> Int {
  portions.sum(it => if is_short(it) and it.ingredient == name { it.quantity } else { 0 })
}

pub spec fn short(shortages: [Shortage], name: Text) -> Int {
  shortages.sum(shortage => if shortage.ingredient == name { shortage.quantity } else { 0 })
}

// This asks for nothing to go to an optional need, so neither does any rule that's built on it.
pub spec fn accounts_for(
  portions: [Portion],
  recipe: Recipe,
  substitutions: Substitutions,
) -> Bool {
  (every portion in portions { is_permitted(portion, recipe, substitutions) })
    and every at, need in recipe.needs {
      need.is_optional or supplied_or_short(portions, at) == need.quantity
    }
}

pub spec fn is_valid(
  portions: [Portion],
  recipe: Recipe,
  substitutions: Substitutions,
  stock: Stock,
) -> Bool {
  accounts_for(portions, recipe, substitutions)
    and every ingredient: Text { used(portions, ingredient) <= stock.quantity(ingredient) }
}

pub spec fn points(portions: [Portion], part: Part) -> Int {
  portions.sum(portion => portion.quantity * portion.unit_cost.part(part))
}

pub spec fn is_no_worse(score: Score, others: [Portion]) -> Bool {
  is_at_least_zero(
    points(others, :shortfall) - score.shortfall,
    points(others, :penalty) - score.penalty,
    points(others, :swapped) - score.swapped,
  )
}

// The allocation is valid, its score is that of its portions, and no valid one has a better score.
pub spec fn is_best(
  found: Allocation,
  recipe: Recipe,
  substitutions: Substitutions,
  stock: Stock,
) -> Bool {
  found.recipe == recipe.name
    and is_valid(found.portions, recipe, substitutions, stock)
    and found.score.shortfall == points(found.portions, :shortfall)
    and found.score.penalty == points(found.portions, :penalty)
    and found.score.swapped == points(found.portions, :swapped)
    and every others: [Portion] {
      if is_valid(others, recipe, substitutions, stock) { is_no_worse(found.score, others) }
    }
}

// Each optional need is exactly what's supplied plus what's left out, and nothing is left out while
// something that could supply it goes unused.
pub spec fn serves_optional(
  portions: [Portion],
  recipe: Recipe,
  substitutions: Substitutions,
  stock: Stock,
) -> Bool {
  (every at, need in recipe.needs {
    if need.is_optional { supplied_or_short(portions, at) == need.quantity }
  })
    and every portion in portions {
      every name: Text {
        if is_left_out(portion) and suits(name, portion.ingredient, substitutions) {
          used(portions, name) == stock.quantity(name)
        }
      }
    }
}

// Whether the stock can be shared out so that nothing is short.
pub spec fn can_make(recipe: Recipe, substitutions: Substitutions, stock: Stock) -> Bool {
  any portions: [Portion] {
    is_valid(portions, recipe, substitutions, stock) and is_full(portions)
  }
}

pub spec fn is_full(portions: [Portion]) -> Bool {
  every portion in portions { not is_short(portion) }
}

// Whether it takes at least this many more units, of any ingredients, before nothing need go short.
pub spec fn lacks_at_least(
  units: Int,
  recipe: Recipe,
  substitutions: Substitutions,
  stock: Stock,
) -> Bool {
  opaque

  every portions: [Portion] {
    every bought: [Shortage] {
      if is_full_after_buying(portions, recipe, substitutions, stock, bought) {
        units_listed(bought) >= units
      }
    }
  }
}

pub spec fn is_full_after_buying(
  portions: [Portion],
  recipe: Recipe,
  substitutions: Substitutions,
  stock: Stock,
  bought: [Shortage],
) -> Bool {
  accounts_for(portions, recipe, substitutions) and is_full(portions) and every name: Text {
    used(portions, name) <= stock.quantity(name) + short(bought, name)
  }
}

pub spec fn units_listed(list: [Shortage]) -> Int { list.sum(item => item.quantity) }

pub spec fn units_short(portions: [Portion]) -> Int {
  portions.sum(portion => if is_short(portion) { portion.quantity } else { 0 })
}

// Whether a recipe can't be made now, but could be after buying this.
pub spec fn is_completed_by(
  recipe: Recipe,
  substitutions: Substitutions,
  stock: Stock,
  ingredient: Text,
  quantity: Int,
) -> Bool {
  opaque

  not can_make(recipe, substitutions, stock)
    and can_make_after_buying(recipe, substitutions, stock, ingredient, quantity)
}

pub spec fn can_make_after_buying(
  recipe: Recipe,
  substitutions: Substitutions,
  stock: Stock,
  ingredient: Text,
  quantity: Int,
) -> Bool {
  any portions: [Portion] {
    accounts_for(portions, recipe, substitutions)
      and is_full(portions)
      and fits_after_buying(portions, stock, ingredient, quantity)
  }
}

pub spec fn fits_after_buying(
  portions: [Portion],
  stock: Stock,
  ingredient: Text,
  quantity: Int,
) -> Bool {
  every name: Text {
    used(portions, name) <= stock.quantity(name) + if name == ingredient { quantity } else { 0 }
  }
}

// It names just the recipes that it completes, in order, and each of them once.
pub spec fn keeps_its_word(
  buy: Purchase,
  recipes: [Recipe],
  substitutions: Substitutions,
  stock: Stock,
) -> Bool {
  buy.completes.size > 0
    and buy.completes.is_sorted()
    and buy.completes.all_distinct(name => name)
    and every name: Text {
      buy.completes.has(name) == any recipe in recipes {
        recipe.name == name
          and is_completed_by(recipe, substitutions, stock, buy.ingredient, buy.quantity)
      }
    }
}

// No quantity of any ingredient would complete more recipes, and no smaller one as many. If there's
// no purchase, none would complete any.
pub spec fn is_unbeaten(
  purchase: Purchase?,
  recipes: [Recipe],
  substitutions: Substitutions,
  stock: Stock,
) -> Bool {
  every ingredient: Text {
    every quantity: Int {
      is_no_better(
        completed(recipes, substitutions, stock, ingredient, quantity).size,
        quantity,
        purchase,
      )
    }
  }
}

pub spec fn completed(
  recipes: [Recipe],
  substitutions: Substitutions,
  stock: Stock,
  ingredient: Text,
  quantity: Int,
) -> [Recipe] {
  recipes.filter(recipe => is_completed_by(recipe, substitutions, stock, ingredient, quantity))
}

pub spec fn is_no_better(count: Int, quantity: Int, purchase: Purchase?) -> Bool {
  buy = purchase else return count == 0
  count < buy.completes.size or (count == buy.completes.size and quantity >= buy.quantity)
}

// The order is spelled out, so that it doesn't depend on how a Score compares.
pub spec fn ranks_above(first: Allocation, second: Allocation) -> Bool {
  a = first.score
  b = second.score
  if a.shortfall != b.shortfall { return a.shortfall < b.shortfall }
  if a.penalty != b.penalty { return a.penalty < b.penalty }
  if a.swapped != b.swapped { return a.swapped < b.swapped }
  first.recipe < second.recipe
}

pub spec fn is_worth_ranking(recipe: Recipe, substitutions: Substitutions, stock: Stock) -> Bool {
  can_use(recipe, substitutions, stock)
    or can_make(recipe, substitutions, stock)
    or any ingredient: Text {
      any quantity: Int {
        is_completed_by(recipe, substitutions, stock, ingredient, quantity)
      }
    }
}

// Whether anything in stock could go toward any of the recipe's needs.
pub spec fn can_use(recipe: Recipe, substitutions: Substitutions, stock: Stock) -> Bool {
  any need in recipe.needs {
    need.quantity > 0 and is_covered(need.ingredient, substitutions, stock)
  }
}

// Whether every required need could be met from this one ingredient.
pub spec fn suits_every_need(
  ingredient: Text,
  recipe: Recipe,
  substitutions: Substitutions,
) -> Bool {
  every need in recipe.needs {
    if need.quantity > 0 and not need.is_optional {
      suits(ingredient, need.ingredient, substitutions)
    }
  }
}

pub spec fn suits(ingredient: Text, wanted: Text, substitutions: Substitutions) -> Bool {
  ingredient == wanted
    or any swap in substitutions.replacing(wanted) { swap.substitute == ingredient }
}

pub spec fn is_covered(ingredient: Text, substitutions: Substitutions, stock: Stock) -> Bool {
  stock.quantity(ingredient) > 0
    or any swap in substitutions.replacing(ingredient) { stock.quantity(swap.substitute) > 0 }
}

// The limit is written out, so that a change to the package's own constant is noticed.
pub spec fn is_within_limit(recipe: Recipe, substitutions: Substitutions) -> Bool {
  limit = 1_000_000_000_000_000_000
  worst_shortfall(recipe.needs) <= limit and worst_penalty(recipe.needs, substitutions) <= limit
}

// If every unit is short. Here and below, a need for zero units counts as one.
pub spec fn worst_shortfall(needs: [Need]) -> Int {
  needs.sum(need => max(need.quantity, 1) * need.weight)
}

// If every unit has its dearest substitute.
pub spec fn worst_penalty(needs: [Need], substitutions: Substitutions) -> Int {
  needs.sum(need => max(need.quantity, 1) * dearest(substitutions.replacing(need.ingredient)))
}

pub spec fn dearest(swaps: [Substitution]) -> Int {
  claim result >= 0 and every swap in swaps { swap.penalty <= result }
  claim result == 0 or any swap in swaps { swap.penalty == result }

  last = swaps.last() else return 0
  max(dearest(swaps[..swaps.size - 1]), last.penalty)
}
