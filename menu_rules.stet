// What makes a menu's plan right, in the user's terms. These build on rules.stet, and are never
// compiled either.

part proofs/batches, proofs/sharing

import ./allocation { Allocation, Portion, Shortage }
import ./menu { Dish, MenuPlan }
import ./recipe { Need, Quantity, Substitutions }
import ./rules
import ./score { Part, is_at_least_zero }
import ./stock { Stock }

// A line's portions obey its recipe's rules, and come to its quantities times its batches. As
// for one recipe, this asks for nothing to go to an optional need.
pub spec fn accounts_for_dish(line: Allocation, dish: Dish, substitutions: Substitutions) -> Bool {
  (every portion in line.portions { rules.is_permitted(portion, dish.recipe, substitutions) })
    and every at, need in dish.recipe.needs {
      need.is_optional or rules.supplied_or_short(line.portions, at) == need.quantity * dish.batches
    }
}

pub spec fn portion_count(lines: [Allocation]) -> Int { lines.sum(line => line.portions.size) }

// Like one recipe's allocation, a sharing has no more portions than a list can hold.
pub spec fn accounts_for(
  lines: [Allocation],
  dishes: [Dish],
  substitutions: Substitutions,
) -> Bool {
  lines.size == dishes.size
    and portion_count(lines) <= 1 << 48
    and every at, line in lines { accounts_for_dish(line, dishes[at], substitutions) }
}

pub spec fn used(lines: [Allocation], ingredient: Text) -> Int {
  lines.sum(line => rules.used(line.portions, ingredient))
}

pub spec fn is_valid(
  lines: [Allocation],
  dishes: [Dish],
  substitutions: Substitutions,
  stock: Stock,
) -> Bool {
  accounts_for(lines, dishes, substitutions)
    and every ingredient: Text { used(lines, ingredient) <= stock.quantity(ingredient) }
}

pub spec fn points(lines: [Allocation], part: Part) -> Int {
  lines.sum(line => rules.points(line.portions, part))
}

pub spec fn is_scored(line: Allocation) -> Bool {
  line.score.shortfall == rules.points(line.portions, :shortfall)
    and line.score.penalty == rules.points(line.portions, :penalty)
    and line.score.swapped == rules.points(line.portions, :swapped)
}

// The sharing is valid, its scores are those of its portions, and no valid one has a better total.
pub spec fn is_best(
  plan: MenuPlan,
  dishes: [Dish],
  substitutions: Substitutions,
  stock: Stock,
) -> Bool {
  is_valid(plan.lines, dishes, substitutions, stock)
    and (every at, line in plan.lines { line.recipe == dishes[at].recipe.name and is_scored(line) })
    and plan.total.shortfall == points(plan.lines, :shortfall)
    and plan.total.penalty == points(plan.lines, :penalty)
    and plan.total.swapped == points(plan.lines, :swapped)
    and every others: [Allocation] {
      if is_valid(others, dishes, substitutions, stock) { is_no_worse(plan, others) }
    }
}

pub spec fn is_no_worse(plan: MenuPlan, others: [Allocation]) -> Bool {
  is_at_least_zero(
    points(others, :shortfall) - plan.total.shortfall,
    points(others, :penalty) - plan.total.penalty,
    points(others, :swapped) - plan.total.swapped,
  )
}

// Each optional need, times its batches, is exactly what's supplied plus what's left out, and no
// line leaves anything out while something that could supply it goes unused.
pub spec fn serves_optional(
  lines: [Allocation],
  dishes: [Dish],
  substitutions: Substitutions,
  stock: Stock,
) -> Bool {
  lines.size == dishes.size and every position, line in lines {
    (every at, need in dishes[position].recipe.needs {
      if need.is_optional {
        rules.supplied_or_short(line.portions, at) == need.quantity * dishes[position].batches
      }
    })
      and every portion in line.portions {
        every name: Text {
          if rules.is_left_out(portion) and rules.suits(name, portion.ingredient, substitutions) {
            used(lines, name) == stock.quantity(name)
          }
        }
      }
  }
}

// Whether the stock can be shared out so that no line is short of anything.
pub spec fn can_make(dishes: [Dish], substitutions: Substitutions, stock: Stock) -> Bool {
  any lines: [Allocation] {
    is_valid(lines, dishes, substitutions, stock) and is_full(lines)
  }
}

pub spec fn is_full(lines: [Allocation]) -> Bool {
  every line in lines { rules.is_full(line.portions) }
}

pub spec fn gone_short(lines: [Allocation], ingredient: Text) -> Int {
  lines.sum(line => rules.gone_short(line.portions, ingredient))
}

// The shopping list has what the lines are short of, and nothing else.
pub spec fn lists_shortages(plan: MenuPlan) -> Bool {
  is_tidy(plan.shopping_list) and every name: Text {
    rules.short(plan.shopping_list, name) == gone_short(plan.lines, name)
  }
}

// It's in order of name, with no ingredient twice and no zero quantity.
pub spec fn is_tidy(list: [Shortage]) -> Bool {
  every at, item in list {
    item.quantity > 0 and every earlier in 0..at { list[earlier].ingredient < item.ingredient }
  }
}

// No list with fewer units in all would let every line be made.
pub spec fn is_shortest(
  list: [Shortage],
  dishes: [Dish],
  substitutions: Substitutions,
  stock: Stock,
) -> Bool {
  every lines: [Allocation] {
    every bought: [Shortage] {
      if is_full_after_buying(lines, dishes, substitutions, stock, bought) {
        rules.units_listed(bought) >= rules.units_listed(list)
      }
    }
  }
}

pub spec fn is_full_after_buying(
  lines: [Allocation],
  dishes: [Dish],
  substitutions: Substitutions,
  stock: Stock,
  bought: [Shortage],
) -> Bool {
  accounts_for(lines, dishes, substitutions) and is_full(lines) and every name: Text {
    used(lines, name) <= stock.quantity(name) + rules.short(bought, name)
  }
}

// The limit for one recipe, on all of the multiplied needs.
pub spec fn is_within_limit(dishes: [Dish], substitutions: Substitutions) -> Bool {
  limit = 1_000_000_000_000_000_000
  worst_shortfall(dishes) <= limit and worst_penalty(dishes, substitutions) <= limit
}

pub spec fn worst_shortfall(dishes: [Dish]) -> Int {
  dishes.sum(dish => dish.recipe.needs.sum(need => units(need, dish.batches) * need.weight))
}

pub spec fn worst_penalty(dishes: [Dish], substitutions: Substitutions) -> Int {
  dishes.sum(dish => dish.recipe.needs.sum(need => {
    units(need, dish.batches) * rules.dearest(substitutions.replacing(need.ingredient))
  }))
}

// Toward the limit, a need for zero units counts as one.
pub spec fn units(need: Need, batches: Int) -> Int { max(need.quantity * batches, 1) }
