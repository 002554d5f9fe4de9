// Why a total with no shortfall means the same as a menu that can be made.

part of menu_rules

proof fn only_short_lines_fall_short(
  lines: [Allocation],
  dishes: [Dish],
  substitutions: Substitutions,
) {
  require lines.size <= dishes.size
  require every at, line in lines { accounts_for_dish(line, dishes[at], substitutions) }

  claim points(lines, :shortfall) >= 0
  claim (points(lines, :shortfall) == 0) == is_full(lines)

  if lines.last() is some(last) {
    only_short_lines_fall_short(lines[..lines.size - 1], dishes, substitutions)
    rules.only_shortages_fall_short(last.portions, dishes[lines.size - 1].recipe, substitutions)
  }
}

pub proof fn best_is_full_if_any_is(
  plan: MenuPlan,
  dishes: [Dish],
  substitutions: Substitutions,
  stock: Stock,
) {
  require is_best(plan, dishes, substitutions, stock)

  claim (plan.total.shortfall == 0) == is_full(plan.lines)
  claim is_full(plan.lines) == can_make(dishes, substitutions, stock)

  only_short_lines_fall_short(plan.lines, dishes, substitutions)
  prove every others: [Allocation] {
    if is_valid(others, dishes, substitutions, stock) and is_full(others) {
      plan.total.shortfall == 0
    }
  } by {
    only_short_lines_fall_short(others, dishes, substitutions)
  }
}

// What was short is now taken from stock, as the recipe asks.
spec fn restocked(portions: [Portion]) -> [Portion] {
  portions.map(portion => if rules.is_short(portion) {
    Portion { ..portion, supply: portion.ingredient, unit_cost: score.Score {} }
  } else {
    portion
  })
}

spec fn restocked_lines(lines: [Allocation]) -> [Allocation] {
  lines.map(line => Allocation { ..line, portions: restocked(line.portions) })
}

proof fn restocking_a_line(portions: [Portion], name: Text) {
  claim rules.used(restocked(portions), name)
    == rules.used(portions, name) + rules.gone_short(portions, name)
}

proof fn restocking_uses_the_shortages(lines: [Allocation], name: Text) {
  claim used(restocked_lines(lines), name) == used(lines, name) + gone_short(lines, name)

  if lines.last() is some(last) {
    restocking_uses_the_shortages(lines[..lines.size - 1], name)
    restocking_a_line(last.portions, name)
  }
}

pub proof fn buying_the_shortages_is_enough(
  lines: [Allocation],
  dishes: [Dish],
  substitutions: Substitutions,
  before: Stock,
  after: Stock,
) {
  require is_valid(lines, dishes, substitutions, before), lines.size <= 1 << 48
  require every name: Text {
    after.quantity(name) >= before.quantity(name) + gone_short(lines, name)
  }

  claim can_make(dishes, substitutions, after)

  spec full = restocked_lines(lines)
  prove portion_count(full) == portion_count(lines)
  prove every at, line in full { accounts_for_dish(line, dishes[at], substitutions) }

  prove every name: Text { used(full, name) <= after.quantity(name) } by {
    restocking_uses_the_shortages(lines, name)
  }
}
