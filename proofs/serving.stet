// Why serving the optional needs keeps an allocation valid, and leaves its score as it was.

part of optional

spec fn tallied(used: Map<Text, Int>, name: Text) -> Int { used.get(name) else 0 }

spec fn is_for(portion: Portion, at: Int, need: Need, substitutions: Substitutions) -> Bool {
  portion.need == at
    and portion.ingredient == need.ingredient
    and portion.quantity > 0
    and portion.is_optional
    and rules.is_offered_free(need, substitutions, portion)
}

// The portions are as good as the required ones alone, and serve the optional needs before `next`.
spec fn is_served_before(
  next: Int,
  portions: [Portion],
  required: [Portion],
  recipe: Recipe,
  substitutions: Substitutions,
  stock: Stock,
) -> Bool {
  rules.is_valid(portions, recipe, substitutions, stock)
    and rules.units_short(portions) == rules.units_short(required)
    and (every part: Part { rules.points(portions, part) == rules.points(required, part) })
    and (every at, need in recipe.needs {
      if need.is_optional {
        rules.supplied_or_short(portions, at) == if at < next { need.quantity } else { 0 }
      }
    })
    and every portion in portions {
      every name: Text {
        if rules.is_left_out(portion) and rules.suits(name, portion.ingredient, substitutions) {
          rules.used(portions, name) == stock.quantity(name)
        }
      }
    }
}

proof fn serving_one_more(
  at: Int,
  before: [Portion],
  added: [Portion],
  required: [Portion],
  recipe: Recipe,
  substitutions: Substitutions,
  stock: Stock,
) {
  require 0 <= at < recipe.needs.size

  spec need = recipe.needs[at]

  require need.is_optional, is_served_before(at, before, required, recipe, substitutions, stock)
  require every portion in added { is_for(portion, at, need, substitutions) }
  require added.sum(portion => portion.quantity) == need.quantity
  require every name: Text {
    rules.used(before, name) + rules.used(added, name) <= stock.quantity(name)
  }

  require if added.any(portion => portion.supply is none) {
    every name: Text {
      if rules.suits(name, need.ingredient, substitutions) {
        rules.used(before, name) + rules.used(added, name) == stock.quantity(name)
      }
    }
  }

  claim is_served_before(at + 1, before + added, required, recipe, substitutions, stock)
}

proof fn order_is_ignored(
  before: [Portion],
  after: [Portion],
  required: [Portion],
  recipe: Recipe,
  substitutions: Substitutions,
  stock: Stock,
) {
  require is_permutation(before, after)
  require is_served_before(recipe.needs.size, before, required, recipe, substitutions, stock)

  claim is_served_before(recipe.needs.size, after, required, recipe, substitutions, stock)
}
