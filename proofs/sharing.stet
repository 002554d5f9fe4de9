// Why a total with no shortfall means the same as a menu that can be made.

part of menu_rules

proof fn only_short_lines_fall_short(
  lines: [Allocation],
  dishes: [Dish],
  substitutions: Substitutions,
) {
  require lines.size <= dishes.size
  require every at, line in lines { accounts_for_dish(line, dishes[at], substitutions) }

  claim points(lines, :shortfall) >= 0
  claim (points(lines, :shortfall) == 0) == is_full(lines)

  if lines.last() is some(last) {
    only_short_lines_fall_short(lines[..lines.size - 1], dishes, substitutions)
    rules.only_shortages_fall_short(last.portions, dishes[lines.size - 1].recipe, substitutions)
  }
}

pub proof fn best_is_full_if_any_is(
  plan: MenuPlan,
  dishes: [Dish],
  substitutions: Substitutions,
  stock: Stock,
) {
  require is_best(plan, dishes, substitutions, stock)

  claim (plan.total.shortfall == 0) == is_full(plan.lines)
  claim is_full(plan.lines) == can_make(dishes, substitutions, stock)

  only_short_lines_fall_short(plan.lines, dishes, substitutions)
  prove every others: [Allocation] {
    if is_valid(others, dishes, substitutions, stock) and is_full(others) {
      plan.total.shortfall == 0
    }
  } by {
    only_short_lines_fall_short(others, dishes, substitutions)
  }
}
