// Laws about several calls. This file is only here for its proofs, and users can't import it.

part proofs/reading

import ./makeable {
  Allocation, Catalog, LeftOut, MenuLine, MenuPlan, Need, Portion, Purchase, Recipe, Shortage,
  Stock, Substitution, Swap,
}
import ./menu_rules
import ./recipe { Substitutions }
import ./rules

spec fn covers(more: Stock, less: Stock) -> Bool {
  every ingredient: Text { more.quantity(ingredient) >= less.quantity(ingredient) }
}

pub proof fn more_stock_never_worsens_an_allocation(
  catalog: Catalog,
  name: Text,
  less: Stock,
  more: Stock,
) {
  require covers(more, less)

  claim if catalog.allocate(name, less) returns some(before)
      and catalog.allocate(name, more) returns found {
    found is some(after) and after.score <= before.score
  }
}

pub proof fn more_stock_never_worsens_a_ranked_score(catalog: Catalog, less: Stock, more: Stock) {
  require covers(more, less)

  claim if catalog.rank(less) returns first and catalog.rank(more) returns second {
    every before in first.recipes {
      every after in second.recipes {
        if after.recipe == before.recipe { after.score <= before.score }
      }
    }
  }
}

pub proof fn more_stock_never_worsens_a_total(
  catalog: Catalog,
  lines: [MenuLine],
  less: Stock,
  more: Stock,
) {
  require covers(more, less)

  claim if catalog.plan(lines, less) returns before and catalog.plan(lines, more) returns after {
    after.total <= before.total
  }
}

// Going to the shop works: each recipe that a purchase names is incomplete before, and complete
// after, whatever else was bought too.
pub proof fn buying_the_suggestion_completes_its_recipes(
  catalog: Catalog,
  before: Stock,
  after: Stock,
  buy: Purchase,
  name: Text,
) {
  require catalog.rank(before).purchase == buy, buy.completes.has(name), covers(after, before)
  require after.quantity(buy.ingredient) >= before.quantity(buy.ingredient) + buy.quantity

  claim if catalog.allocate(name, before) returns first
      and catalog.allocate(name, after) returns second {
    first is some(lacking)
      and not lacking.is_complete()
      and second is some(made)
      and made.is_complete()
  }

  prove every recipe in catalog.recipes {
    every found: Allocation {
      every stock: Stock {
        if rules.is_best(found, recipe, catalog.allowed(), stock) {
          found.is_complete() == rules.can_make(recipe, catalog.allowed(), stock)
        }
      }
    }
  } by {
    rules.best_is_full_if_any_is(found, recipe, catalog.allowed(), stock)
  }
}

// The menu is complete after buying its list, whatever else was bought too.
pub proof fn buying_the_list_completes_the_menu(
  catalog: Catalog,
  lines: [MenuLine],
  before: Stock,
  after: Stock,
  first: MenuPlan,
) {
  require catalog.plan(lines, before) returns planned and planned == first
  require every name: Text {
    after.quantity(name) >= before.quantity(name) + rules.short(first.shopping_list, name)
  }

  claim if catalog.plan(lines, after) returns second { second.is_complete() }

  menu_rules.buying_the_shortages_is_enough(
    first.lines,
    catalog.dishes(lines),
    catalog.allowed(),
    before,
    after,
  )
}

pub proof fn no_shorter_list_completes_the_menu(
  catalog: Catalog,
  lines: [MenuLine],
  before: Stock,
  after: Stock,
  bought: List<Shortage>,
) {
  require bought.size <= 1 << 48
  require every name: Text {
    after.quantity(name) <= before.quantity(name) + rules.short(bought, name)
  }

  claim if catalog.plan(lines, before) returns first
      and catalog.plan(lines, after) returns second
      and second.is_complete() {
    rules.units_listed(bought) >= rules.units_listed(first.shopping_list)
  }
}

// Whether the two recipes are the same, apart from how much their optional needs ask for. One of
// them may ask for none at all.
spec fn differ_only_in_extras(first: Recipe, second: Recipe) -> Bool {
  first.needs.size == second.needs.size and every at, need in first.needs {
    need == second.needs[at]
      or (need.is_optional
        and second.needs[at] == Need { ..need, quantity: second.needs[at].quantity })
  }
}

// Asking for more of something optional changes neither a score nor which purchases would help.
pub proof fn optional_needs_never_hold_back_a_recipe(
  plain: Recipe,
  fancy: Recipe,
  first: Allocation,
  second: Allocation,
  substitutions: Substitutions,
  stock: Stock,
  buy: Purchase,
) {
  require differ_only_in_extras(plain, fancy)
  require rules.is_best(first, plain, substitutions, stock)
  require rules.is_best(second, fancy, substitutions, stock)

  claim first.score == second.score
  claim rules.is_completed_by(plain, substitutions, stock, buy.ingredient, buy.quantity)
    == rules.is_completed_by(fancy, substitutions, stock, buy.ingredient, buy.quantity)

  prove every portions: [Portion] {
    rules.accounts_for(portions, plain, substitutions)
      == rules.accounts_for(portions, fancy, substitutions)
  }
}

// Whatever is on a shopping list is there for a need that isn't optional.
pub proof fn nothing_optional_is_on_the_list(
  catalog: Catalog,
  lines: [MenuLine],
  stock: Stock,
  plan: MenuPlan,
  item: Shortage,
) {
  require catalog.plan(lines, stock) returns planned and planned == plan
  require plan.shopping_list.has(item)

  claim any dish in catalog.dishes(lines) {
    any need in dish.recipe.needs { need.ingredient == item.ingredient and not need.is_optional }
  }

  prove rules.short(plan.shopping_list, item.ingredient) > 0
  prove any line in plan.lines { rules.gone_short(line.portions, item.ingredient) > 0 }
  prove any line in plan.lines {
    any portion in line.portions {
      rules.is_short(portion) and portion.ingredient == item.ingredient
    }
  }
}

// A cook who is told to leave something out has used up all that could have supplied it.
pub proof fn what_a_menu_leaves_out_is_used_up(
  catalog: Catalog,
  lines: [MenuLine],
  stock: Stock,
  plan: MenuPlan,
  at: Int,
  name: Text,
) {
  require catalog.plan(lines, stock) returns planned and planned == plan, 0 <= at < plan.lines.size

  claim every item in plan.lines[at].left_out() {
    item.quantity > 0
      and if rules.suits(name, item.ingredient, catalog.allowed()) {
        menu_rules.used(plan.lines, name) == stock.quantity(name)
      }
  }
}

// The laws below are about what a user reads from an allocation. They start from `is_best` and
// `serves_optional`, which `rank` and `allocate` claim of each one that they return.

spec fn needed(recipe: Recipe, name: Text) -> Int {
  recipe.needs.sum(need => if need.ingredient == name { need.quantity } else { 0 })
}

spec fn replaced(swaps: [Swap], name: Text) -> Int {
  swaps.sum(swap => if swap.replaces == name { swap.quantity } else { 0 })
}

spec fn lent(swaps: [Swap], name: Text) -> Int {
  swaps.sum(swap => if swap.substitute == name { swap.quantity } else { 0 })
}

spec fn omitted(left_out: [LeftOut], name: Text) -> Int {
  left_out.sum(item => if item.ingredient == name { item.quantity } else { 0 })
}

// A cook makes the swaps, skips what's short or left out, and takes the rest as the recipe says.
// That uses just what the portions do, and never runs out.
pub proof fn following_the_lists_fits_the_stock(
  found: Allocation,
  recipe: Recipe,
  substitutions: Substitutions,
  stock: Stock,
  swaps: [Swap],
  name: Text,
) {
  require rules.is_best(found, recipe, substitutions, stock), swaps == found.swaps()
  require rules.serves_optional(found.portions, recipe, substitutions, stock)

  spec skipped = rules.short(found.shortages(), name) + omitted(found.left_out(), name)
  spec rest = needed(recipe, name) - replaced(swaps, name) - skipped
  claim rest >= 0
  claim rest + lent(swaps, name) == rules.used(found.portions, name)
  claim rest + lent(swaps, name) <= stock.quantity(name)

  portions_by_ingredient(found.portions, recipe, name, recipe.needs.size)
  swaps_by_ingredient(found.portions, swaps, name)
  prove rules.short(found.shortages(), name) == rules.gone_short(found.portions, name)
  prove omitted(found.left_out(), name) == gone_without(found.portions, name)
  portions_by_kind(found.portions, name)
}

spec fn scored_units(swap: Swap) -> Int {
  if swap.is_optional { 0 } else { swap.quantity }
}

pub proof fn each_swap_was_declared_and_is_scored(
  found: Allocation,
  recipe: Recipe,
  substitutions: Substitutions,
  declared: [Substitution],
  stock: Stock,
  swaps: [Swap],
) {
  require rules.is_best(found, recipe, substitutions, stock), swaps == found.swaps()
  require substitutions.are_exactly(declared)

  claim every swap in swaps {
    swap.quantity > 0 and swap.substitute != swap.replaces and any allowed in declared {
      allowed.substitute == swap.substitute
        and allowed.replaces == swap.replaces
        and allowed.penalty == swap.penalty
    }
  }

  claim found.score.penalty == swaps.sum(swap => scored_units(swap) * swap.penalty)
  claim found.score.swapped == swaps.sum(swap => scored_units(swap))

  swapped_portions_were_declared(found.portions, recipe, substitutions, declared)
  swaps_add_up(found, recipe, substitutions, stock, swaps)
}

pub proof fn complete_means_that_nothing_is_short(
  found: Allocation,
  recipe: Recipe,
  substitutions: Substitutions,
  stock: Stock,
) {
  require rules.is_best(found, recipe, substitutions, stock)

  claim every shortage in found.shortages() { shortage.quantity > 0 }
  claim found.is_complete() == found.shortages().is_empty()
  claim found.is_complete() == rules.can_make(recipe, substitutions, stock)

  rules.best_is_full_if_any_is(found, recipe, substitutions, stock)
}

pub proof fn what_a_recipe_leaves_out_is_used_up(
  found: Allocation,
  recipe: Recipe,
  substitutions: Substitutions,
  stock: Stock,
  name: Text,
) {
  require rules.is_best(found, recipe, substitutions, stock)
  require rules.serves_optional(found.portions, recipe, substitutions, stock)

  claim every item in found.left_out() {
    item.quantity > 0
      and if rules.suits(name, item.ingredient, substitutions) {
        rules.used(found.portions, name) == stock.quantity(name)
      }
  }
}
