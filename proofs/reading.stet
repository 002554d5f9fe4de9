// Why the swaps and shortages that a user reads agree with the portions.

part of proved

// Adding up an ingredient by portion gives the same as adding it up by need.
proof fn portions_by_ingredient(portions: [Portion], recipe: Recipe, name: Text, count: Int) {
  require 0 <= count <= recipe.needs.size
  require every portion in portions {
    portion.need < recipe.needs.size and portion.ingredient == recipe.needs[portion.need].ingredient
  }

  require every at, need in recipe.needs { rules.supplied_or_short(portions, at) == need.quantity }

  claim portions.sum(it => if it.need < count and it.ingredient == name { it.quantity } else { 0 })
    == recipe.needs[..count].sum(need => if need.ingredient == name { need.quantity } else { 0 })

  if count > 0 { portions_by_ingredient(portions, recipe, name, count - 1) }
}

// An ingredient is never swapped for itself, since the same portion would be cheaper without that.
proof fn own_ingredient_is_free(
  found: Allocation,
  recipe: Recipe,
  substitutions: Substitutions,
  stock: Stock,
  at: Int,
) {
  require rules.is_best(found, recipe, substitutions, stock), 0 <= at < found.portions.size
  require found.portions[at].supply == found.portions[at].ingredient

  claim found.portions[at].unit_cost == makeable.Score {}

  spec free = Portion { ..found.portions[at], unit_cost: makeable.Score {} }
  spec others = found.portions.with_item_at(at, free)
  prove rules.is_valid(others, recipe, substitutions, stock)
}

proof fn paired_sums(
  swaps: [Swap],
  portions: [Portion],
  f: fn(Swap) -> Int,
  g: fn(Portion) -> Int,
) {
  require swaps.size == portions.size, every at, swap in swaps { f(swap) == g(portions[at]) }
  claim swaps.sum(f) == portions.sum(g)

  if swaps.size > 0 {
    paired_sums(swaps[..swaps.size - 1], portions[..swaps.size - 1], f, g)
  }
}

spec fn swapped_out(portions: [Portion], name: Text) -> Int {
  portions.sum(it => if it.is_swap() and it.ingredient == name { it.quantity } else { 0 })
}

spec fn swapped_in(portions: [Portion], name: Text) -> Int {
  portions.sum(it => if it.is_swap() and it.supply == name { it.quantity } else { 0 })
}

proof fn swaps_by_ingredient(portions: [Portion], swaps: [Swap], name: Text) {
  spec swapped = portions.filter(portion => portion.is_swap())

  require swaps.size == swapped.size, every at, swap in swaps { swap.shows(swapped[at]) }

  claim replaced(swaps, name) == swapped_out(portions, name)
  claim lent(swaps, name) == swapped_in(portions, name)

  paired_sums(
    swaps,
    swapped,
    swap => if swap.replaces == name { swap.quantity } else { 0 },
    it => if it.ingredient == name { it.quantity } else { 0 },
  )
  paired_sums(
    swaps,
    swapped,
    swap => if swap.substitute == name { swap.quantity } else { 0 },
    it => if it.supply == name { it.quantity } else { 0 },
  )
}

spec fn gone_without(portions: [Portion], name: Text) -> Int {
  portions.sum(it => if rules.is_left_out(it) and it.ingredient == name { it.quantity } else { 0 })
}

// A portion is swapped, short or left out, or else has its own ingredient.
proof fn portions_by_kind(portions: [Portion], name: Text) {
  spec rest = portions.sum(it => if it.ingredient == name { it.quantity } else { 0 })
    - swapped_out(portions, name)
    - rules.gone_short(portions, name)
    - gone_without(portions, name)

  claim rest >= 0 and rest + swapped_in(portions, name) == rules.used(portions, name)

  if portions.size > 0 { portions_by_kind(portions[..portions.size - 1], name) }
}

spec fn scored(portion: Portion) -> Int {
  if portion.is_optional { 0 } else { portion.quantity }
}

spec fn penalty(portion: Portion) -> Int { portion.unit_cost.penalty + portion.waived_penalty }

proof fn only_swaps_are_penalized(
  portions: [Portion],
  recipe: Recipe,
  substitutions: Substitutions,
) {
  require every portion in portions {
    rules.is_permitted(portion, recipe, substitutions)
      and if portion.supply == portion.ingredient { portion.unit_cost == makeable.Score {} }
  }

  spec swapped = portions.filter(portion => portion.is_swap())
  claim rules.points(portions, :penalty) == swapped.sum(it => scored(it) * penalty(it))
  claim rules.points(portions, :swapped) == swapped.sum(it => scored(it))

  if portions.size > 0 {
    only_swaps_are_penalized(portions[..portions.size - 1], recipe, substitutions)
  }
}

proof fn swapped_portions_were_declared(
  portions: [Portion],
  recipe: Recipe,
  substitutions: Substitutions,
  declared: [Substitution],
) {
  require substitutions.are_exactly(declared)
  require every portion in portions { rules.is_permitted(portion, recipe, substitutions) }

  claim every portion in portions.filter(portion => portion.is_swap()) {
    portion.is_swap() and portion.quantity > 0 and any allowed in declared {
      portion.supply == allowed.substitute
        and allowed.replaces == portion.ingredient
        and allowed.penalty == penalty(portion)
    }
  } by {
    prove substitutions.replacing(portion.ingredient)
      == declared.filter(swap => swap.replaces == portion.ingredient)
  }
}

proof fn swaps_add_up(
  found: Allocation,
  recipe: Recipe,
  substitutions: Substitutions,
  stock: Stock,
  swaps: [Swap],
) {
  spec swapped = found.portions.filter(portion => portion.is_swap())

  require rules.is_best(found, recipe, substitutions, stock)
  require swaps.size == swapped.size, every at, swap in swaps { swap.shows(swapped[at]) }

  claim found.score.penalty == swaps.sum(swap => scored_units(swap) * swap.penalty)
  claim found.score.swapped == swaps.sum(swap => scored_units(swap))

  prove every at, portion in found.portions {
    if portion.supply == portion.ingredient { portion.unit_cost == makeable.Score {} }
  } by {
    own_ingredient_is_free(found, recipe, substitutions, stock, at)
  }

  only_swaps_are_penalized(found.portions, recipe, substitutions)
  paired_sums(
    swaps,
    swapped,
    swap => scored_units(swap) * swap.penalty,
    it => scored(it) * penalty(it),
  )

  // The units add up in the same way as the penalties.
  paired_sums(swaps, swapped, swap => scored_units(swap), it => scored(it))
}
