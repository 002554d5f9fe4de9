// Why any smaller number of batches is within the limit too, and can be made from the same stock.

part of menu_rules

// Drops whatever each need has beyond what this many batches call for.
spec fn trimmed(portions: [Portion], needs: [Need], batches: Quantity) -> [Portion] {
  claim result.size <= portions.size

  last = portions.last() else return []
  kept = trimmed(portions[..portions.size - 1], needs, batches)
  room = wanted(needs, last.need, batches) - rules.supplied_or_short(kept, last.need)
  if room <= 0 {
    kept
  } else {
    kept + [Portion { ..last, quantity: min(last.quantity, room) }]
  }
}

spec fn wanted(needs: [Need], at: Int, batches: Quantity) -> Int {
  claim result >= 0

  if 0 <= at < needs.size { needs[at].quantity * batches } else { 0 }
}

proof fn trimming_meets_a_need(portions: [Portion], needs: [Need], batches: Quantity, at: Int) {
  claim rules.supplied_or_short(trimmed(portions, needs, batches), at)
    == min(rules.supplied_or_short(portions, at), wanted(needs, at, batches))

  if portions.size > 0 {
    trimming_meets_a_need(portions[..portions.size - 1], needs, batches, at)
  }
}

proof fn trimming_uses_no_more(portions: [Portion], needs: [Need], batches: Quantity, name: Text) {
  claim rules.used(trimmed(portions, needs, batches), name) <= rules.used(portions, name)

  if portions.size > 0 {
    trimming_uses_no_more(portions[..portions.size - 1], needs, batches, name)
  }
}

proof fn trimming_is_permitted(portions: [Portion], dish: Dish, substitutions: Substitutions) {
  require rules.is_full(portions)
  require every portion in portions { rules.is_permitted(portion, dish.recipe, substitutions) }

  claim every portion in trimmed(portions, dish.recipe.needs, dish.batches) {
    rules.is_permitted(portion, dish.recipe, substitutions) and not rules.is_short(portion)
  }

  if portions.size > 0 {
    trimming_is_permitted(portions[..portions.size - 1], dish, substitutions)
  }
}

proof fn trimming_makes_fewer(
  lines: [Allocation],
  fewer: Dish,
  more: Dish,
  substitutions: Substitutions,
  stock: Stock,
) {
  require fewer.recipe == more.recipe, fewer.batches <= more.batches
  require is_valid(lines, [more], substitutions, stock), is_full(lines)

  claim can_make([fewer], substitutions, stock)

  spec needs = fewer.recipe.needs
  spec portions = lines[0].portions
  spec line = Allocation { ..lines[0], portions: trimmed(portions, needs, fewer.batches) }
  trimming_is_permitted(portions, fewer, substitutions)
  prove every at, need in needs {
    need.is_optional or rules.supplied_or_short(line.portions, at) == need.quantity * fewer.batches
  } by {
    trimming_meets_a_need(portions, needs, fewer.batches, at)
  }

  prove every name: Text { used([line], name) <= used(lines, name) } by {
    trimming_uses_no_more(portions, needs, fewer.batches, name)
  }
}

proof fn fewer_units_cost_no_more(
  needs: [Need],
  fewer: Quantity,
  more: Quantity,
  cost: fn(Need) -> Int,
) {
  require fewer <= more, every need in needs { cost(need) >= 0 }

  claim needs.sum(need => units(need, fewer) * cost(need))
    <= needs.sum(need => units(need, more) * cost(need))

  if needs.last() is some(last) {
    fewer_units_cost_no_more(needs[..needs.size - 1], fewer, more, cost)
  }
}

pub proof fn fewer_batches_are_possible(
  fewer: Dish,
  more: Dish,
  substitutions: Substitutions,
  stock: Stock,
) {
  require fewer.recipe == more.recipe, fewer.batches <= more.batches

  claim if is_within_limit([more], substitutions) { is_within_limit([fewer], substitutions) }
  claim if can_make([more], substitutions, stock) { can_make([fewer], substitutions, stock) }

  spec needs = more.recipe.needs
  fewer_units_cost_no_more(needs, fewer.batches, more.batches, need => need.weight)
  fewer_units_cost_no_more(needs, fewer.batches, more.batches, need => {
    rules.dearest(substitutions.replacing(need.ingredient))
  })

  prove every lines: [Allocation] {
    if is_valid(lines, [more], substitutions, stock) and is_full(lines) {
      can_make([fewer], substitutions, stock)
    }
  } by {
    trimming_makes_fewer(lines, fewer, more, substitutions, stock)
  }
}
