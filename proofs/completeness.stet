// Why a shortfall of zero means the same as a recipe that can be made.

part of rules

pub proof fn only_shortages_fall_short(
  portions: [Portion],
  recipe: Recipe,
  substitutions: Substitutions,
) {
  require every portion in portions { is_permitted(portion, recipe, substitutions) }
  claim points(portions, :shortfall) >= 0
  claim (points(portions, :shortfall) == 0) == is_full(portions)

  if portions.size > 0 {
    only_shortages_fall_short(portions[..portions.size - 1], recipe, substitutions)
  }
}

pub proof fn best_is_full_if_any_is(
  found: Allocation,
  recipe: Recipe,
  substitutions: Substitutions,
  stock: Stock,
) {
  require is_best(found, recipe, substitutions, stock)

  claim (found.score.shortfall == 0) == is_full(found.portions)
  claim is_full(found.portions) == can_make(recipe, substitutions, stock)

  // A full allocation has no shortfall, and the best can have no more than it does.
  only_shortages_fall_short(found.portions, recipe, substitutions)
  prove every others: [Portion] {
    if is_valid(others, recipe, substitutions, stock) and is_full(others) {
      found.score.shortfall == 0
    }
  } by {
    only_shortages_fall_short(others, recipe, substitutions)
  }
}

// A recipe that can use nothing in stock would have to be made from the purchase alone.
proof fn purchase_suits_every_need(
  recipe: Recipe,
  substitutions: Substitutions,
  stock: Stock,
  ingredient: Text,
  quantity: Int,
) {
  require can_make_after_buying(recipe, substitutions, stock, ingredient, quantity)
  require not can_use(recipe, substitutions, stock)

  claim suits_every_need(ingredient, recipe, substitutions)

  prove every portions: [Portion] {
    if accounts_for(portions, recipe, substitutions)
        and is_full(portions)
        and fits_after_buying(portions, stock, ingredient, quantity) {
      suits_every_need(ingredient, recipe, substitutions)
    }
  } by {
    prove every at, need in recipe.needs {
      if need.quantity > 0 and not need.is_optional {
        suits(ingredient, need.ingredient, substitutions)
      }
    } by {
      // The need has a portion, and what that uses was either in stock or bought.
      prove any portion in portions { portion.need == at }
      if portions.first_where(portion => portion.need == at) is some(portion)
          and portion.supply is some(name) {
        prove used(portions, name) > 0
      }
    }
  }
}

pub proof fn worth_ranking_without_stock(
  recipe: Recipe,
  substitutions: Substitutions,
  stock: Stock,
) {
  require is_worth_ranking(recipe, substitutions, stock), not can_use(recipe, substitutions, stock)

  claim any ingredient: Text { suits_every_need(ingredient, recipe, substitutions) }

  if can_make(recipe, substitutions, stock) {
    purchase_suits_every_need(recipe, substitutions, stock, "", 0)
  } else {
    // It's the ingredient that would complete the recipe.
    prove every ingredient: Text {
      every quantity: Int {
        if is_completed_by(recipe, substitutions, stock, ingredient, quantity) {
          suits_every_need(ingredient, recipe, substitutions)
        }
      }
    } by {
      // Nothing in stock helps, so the purchase has to meet every required need.
      purchase_suits_every_need(recipe, substitutions, stock, ingredient, quantity)
    }
  }
}

pub spec fn required(portions: [Portion]) -> [Portion] {
  portions.filter(portion => not portion.is_optional)
}

pub spec fn are_required(portions: [Portion]) -> Bool {
  every portion in portions { not portion.is_optional }
}

// An allocation is no worse without its optional portions, so the solver needn't consider them.
pub proof fn required_portions_are_enough(
  portions: [Portion],
  recipe: Recipe,
  substitutions: Substitutions,
) {
  require accounts_for(portions, recipe, substitutions)

  spec kept = required(portions)
  claim are_required(kept) and accounts_for(kept, recipe, substitutions)
  claim if is_full(portions) { is_full(kept) }
  claim every name: Text { used(kept, name) <= used(portions, name) }
  claim every part: Part { points(kept, part) == points(portions, part) }
}
