// Why a shortfall of zero means the same as a recipe that can be made.

part of rules

proof fn only_shortages_fall_short(
  portions: [Portion],
  recipe: Recipe,
  substitutions: Substitutions,
) {
  require every portion in portions { is_permitted(portion, recipe, substitutions) }
  claim points(portions, :shortfall) >= 0
  claim (points(portions, :shortfall) == 0) == is_full(portions)

  if portions.size > 0 {
    only_shortages_fall_short(portions[..portions.size - 1], recipe, substitutions)
  }
}

pub proof fn best_is_full_if_any_is(
  found: Allocation,
  recipe: Recipe,
  substitutions: Substitutions,
  stock: Stock,
) {
  require is_best(found, recipe, substitutions, stock)

  claim (found.score.shortfall == 0) == is_full(found.portions)
  claim is_full(found.portions) == can_make(recipe, substitutions, stock)

  only_shortages_fall_short(found.portions, recipe, substitutions)
  prove every others: [Portion] {
    if is_valid(others, recipe, substitutions, stock) and is_full(others) {
      found.score.shortfall == 0
    }
  } by {
    only_shortages_fall_short(others, recipe, substitutions)
  }
}
