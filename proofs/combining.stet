// Why the best allocation of the combined needs is the best sharing: any sharing can be joined into
// an allocation of those needs, which uses and scores the same.

part of menu

spec fn is_multiple(multiplied: Need, need: Need, batches: Int) -> Bool {
  multiplied.ingredient == need.ingredient
    and multiplied.weight == need.weight
    and multiplied.is_optional == need.is_optional
    and multiplied.quantity == need.quantity * batches
}

spec fn holds_needs(needs: [Need], start: Int, wanted: [Need], batches: Int) -> Bool {
  0 <= start and start + wanted.size <= needs.size and every at in start..start + wanted.size {
    is_multiple(needs[at], wanted[at - start], batches)
  }
}

spec fn lays_out(needs: [Need], line_of: [Size], starts: [Size], dishes: [Dish]) -> Bool {
  starts.size == dishes.size + 1
    and starts[0] == 0
    and line_of.size == needs.size
    and every line, dish in dishes {
      starts[line + 1] == starts[line] + dish.recipe.needs.size
        and starts[line + 1] <= starts[dishes.size]
        and holds_needs(needs, starts[line], dish.recipe.needs, dish.batches)
        and every at in starts[line]..starts[line + 1] { line_of[at] == line }
    }
}

// Each need is in the line that it's said to be in.
spec fn has_owners(line_of: [Size], starts: [Size], count: Int) -> Bool {
  count <= line_of.size and every at in 0..count {
    line_of[at] + 1 < starts.size and starts[line_of[at]] <= at < starts[line_of[at] + 1]
  }
}

pub spec fn Combined.combines(self, dishes: [Dish]) -> Bool {
  lays_out(@recipe.needs, @line_of, @starts, dishes)
    and @starts[dishes.size] == @recipe.needs.size
    and has_owners(@line_of, @starts, @recipe.needs.size)
}

// The lines hold just these portions, each at its position in its own recipe.
spec fn Combined.divides(self, portions: [Portion], lines: [Allocation], dishes: [Dish]) -> Bool {
  lines.size == dishes.size and @starts.size == dishes.size + 1 and every at, line in lines {
    every need in 0..dishes[at].recipe.needs.size {
      rules.supplied_or_short(line.portions, need)
        == rules.supplied_or_short(portions, @starts[at] + need)
    }
  }
}

spec fn Combined.is_split(self, portions: [Portion], lines: [Allocation], dishes: [Dish]) -> Bool {
  @divides(portions, lines, dishes)
    and menu_rules.portion_count(lines) == portions.size
    and (every at, line in lines {
      line.recipe == dishes[at].recipe.name and menu_rules.is_scored(line)
    })
    and (every at, line in lines {
      every own in line.portions {
        own.need < dishes[at].recipe.needs.size
          and portions.has(Portion { ..own, need: moved(own.need, @starts[at]) })
      }
    })
    and (every name: Text {
      menu_rules.gone_short(lines, name) == rules.gone_short(portions, name)
    })
    and (every name: Text { menu_rules.used(lines, name) == rules.used(portions, name) })
    and every part: Part {
      menu_rules.points(lines, part) == rules.points(portions, part)
    }
}

proof fn one_line_grows(before: [Allocation], after: [Allocation], at: Int, added: Portion) {
  require 0 <= at < before.size, after.size == before.size
  require after == before.with_item_at(at, after[at])
  require after[at].portions.last() is some(last)
    and after[at].portions == before[at].portions + [last]
    and last == Portion { ..added, need: last.need }

  claim every name: Text {
    menu_rules.used(after, name) == menu_rules.used(before, name) + rules.used([added], name)
  }

  claim every name: Text {
    menu_rules.gone_short(after, name)
      == menu_rules.gone_short(before, name) + rules.gone_short([added], name)
  }

  claim every part: Part {
    menu_rules.points(after, part) == menu_rules.points(before, part) + rules.points([added], part)
  }
}

spec fn shifted(portions: [Portion], start: Int) -> [Portion] {
  portions.map(portion => Portion { ..portion, need: moved(portion.need, start) })
}

spec fn moved(need: Int, start: Int) -> Size {
  if 0 <= need + start <= 1 << 56 { need + start } else { 0 }
}

spec fn joined(lines: [Allocation], starts: [Size]) -> [Portion] {
  claim result.size == menu_rules.portion_count(lines)

  last = lines.last() else return []
  joined(lines[..lines.size - 1], starts)
    + shifted(last.portions, starts.get(lines.size - 1) else 0)
}

proof fn shifting_scores_the_same(portions: [Portion], start: Int, part: Part) {
  claim rules.points(shifted(portions, start), part) == rules.points(portions, part)
}

proof fn shifting_moves_needs(portions: [Portion], start: Int, count: Int, need: Int) {
  require 0 <= start, start + count <= 1 << 56, every portion in portions { portion.need < count }
  claim rules.supplied_or_short(shifted(portions, start), need)
    == if start <= need < start + count {
      rules.supplied_or_short(portions, need - start)
    } else {
      0
    }

  if portions.size > 0 {
    shifting_moves_needs(portions[..portions.size - 1], start, count, need)
  }
}

proof fn joining_uses_the_same(lines: [Allocation], starts: [Size], name: Text) {
  claim rules.used(joined(lines, starts), name) == menu_rules.used(lines, name)

  if lines.last() is some(last) { joining_uses_the_same(lines[..lines.size - 1], starts, name) }
}

proof fn joining_scores_the_same(lines: [Allocation], starts: [Size], part: Part) {
  claim rules.points(joined(lines, starts), part) == menu_rules.points(lines, part)

  if lines.last() is some(last) {
    joining_scores_the_same(lines[..lines.size - 1], starts, part)
    shifting_scores_the_same(last.portions, starts.get(lines.size - 1) else 0, part)
  }
}

// The lines may be only the first few.
proof fn joining_meets_a_need(
  combined: Combined,
  lines: [Allocation],
  dishes: [Dish],
  substitutions: Substitutions,
  need: Int,
) {
  require combined.combines(dishes), lines.size <= dishes.size
  require 0 <= need < combined.recipe.needs.size, not combined.recipe.needs[need].is_optional
  require every at, line in lines {
    menu_rules.accounts_for_dish(line, dishes[at], substitutions)
  }

  claim rules.supplied_or_short(joined(lines, combined.starts), need)
    == if need < combined.starts[lines.size] { combined.recipe.needs[need].quantity } else { 0 }

  if lines.last() is some(last) {
    spec at = lines.size - 1
    joining_meets_a_need(combined, lines[..at], dishes, substitutions, need)
    shifting_moves_needs(last.portions, combined.starts[at], dishes[at].recipe.needs.size, need)
  }
}

proof fn joining_is_permitted(
  combined: Combined,
  lines: [Allocation],
  dishes: [Dish],
  substitutions: Substitutions,
) {
  require combined.combines(dishes), lines.size <= dishes.size
  require every at, line in lines {
    menu_rules.accounts_for_dish(line, dishes[at], substitutions)
  }

  claim every portion in joined(lines, combined.starts) {
    rules.is_permitted(portion, combined.recipe, substitutions)
  }

  if lines.last() is some(last) {
    spec at = lines.size - 1
    joining_is_permitted(combined, lines[..at], dishes, substitutions)
    prove every portion in shifted(last.portions, combined.starts[at]) {
      rules.is_permitted(portion, combined.recipe, substitutions)
    }
  }
}

proof fn joining_accounts_for_all(
  combined: Combined,
  lines: [Allocation],
  dishes: [Dish],
  substitutions: Substitutions,
) {
  require combined.combines(dishes), menu_rules.accounts_for(lines, dishes, substitutions)

  spec portions = joined(lines, combined.starts)
  claim rules.accounts_for(portions, combined.recipe, substitutions)
  claim every name: Text { rules.used(portions, name) == menu_rules.used(lines, name) } by {
    joining_uses_the_same(lines, combined.starts, name)
  }

  claim every part: Part {
    rules.points(portions, part) == menu_rules.points(lines, part)
  } by {
    joining_scores_the_same(lines, combined.starts, part)
  }

  joining_is_permitted(combined, lines, dishes, substitutions)
  prove every at, need in combined.recipe.needs {
    if not need.is_optional { rules.supplied_or_short(portions, at) == need.quantity }
  } by {
    joining_meets_a_need(combined, lines, dishes, substitutions, at)
  }
}

proof fn best_allocation_is_best_sharing(
  combined: Combined,
  whole: Allocation,
  plan: MenuPlan,
  dishes: [Dish],
  substitutions: Substitutions,
  stock: Stock,
) {
  require combined.combines(dishes), rules.is_best(whole, combined.recipe, substitutions, stock)
  require combined.is_split(whole.portions, plan.lines, dishes), plan.total == whole.score

  claim menu_rules.is_best(plan, dishes, substitutions, stock)

  prove every at, line in plan.lines {
    menu_rules.accounts_for_dish(line, dishes[at], substitutions)
  }

  prove every others: [Allocation] {
    if menu_rules.is_valid(others, dishes, substitutions, stock) {
      menu_rules.is_no_worse(plan, others)
    }
  } by {
    joining_accounts_for_all(combined, others, dishes, substitutions)
  }
}

proof fn lines_serve_optional(
  combined: Combined,
  portions: [Portion],
  lines: [Allocation],
  dishes: [Dish],
  substitutions: Substitutions,
  stock: Stock,
) {
  require combined.combines(dishes), combined.is_split(portions, lines, dishes)
  require rules.serves_optional(portions, combined.recipe, substitutions, stock)

  claim menu_rules.serves_optional(lines, dishes, substitutions, stock)
}

proof fn joining_stays_full(lines: [Allocation], starts: [Size]) {
  require menu_rules.is_full(lines)
  claim rules.is_full(joined(lines, starts))

  if lines.size > 0 { joining_stays_full(lines[..lines.size - 1], starts) }
}

proof fn lines_lack_as_much(
  combined: Combined,
  list: [Shortage],
  dishes: [Dish],
  substitutions: Substitutions,
  stock: Stock,
) {
  require combined.combines(dishes)
  require rules.lacks_at_least(rules.units_listed(list), combined.recipe, substitutions, stock)

  claim menu_rules.is_shortest(list, dishes, substitutions, stock)

  prove every lines: [Allocation] {
    every bought: [Shortage] {
      if menu_rules.is_full_after_buying(lines, dishes, substitutions, stock, bought) {
        rules.units_listed(bought) >= rules.units_listed(list)
      }
    }
  } by {
    joining_accounts_for_all(combined, lines, dishes, substitutions)
    joining_stays_full(lines, combined.starts)
  }
}

proof fn multiples_are_as_large(
  needs: [Need],
  start: Int,
  wanted: [Need],
  batches: Int,
  substitutions: Substitutions,
) {
  require holds_needs(needs, start, wanted, batches)

  spec end = start + wanted.size
  claim rules.worst_shortfall(needs[..end])
    == rules.worst_shortfall(needs[..start])
      + wanted.sum(need => menu_rules.units(need, batches) * need.weight)

  claim rules.worst_penalty(needs[..end], substitutions)
    == rules.worst_penalty(needs[..start], substitutions) + wanted.sum(need => {
      menu_rules.units(need, batches) * rules.dearest(substitutions.replacing(need.ingredient))
    })

  if wanted.size > 0 {
    multiples_are_as_large(needs, start, wanted[..wanted.size - 1], batches, substitutions)
    prove is_multiple(needs[end - 1], wanted[wanted.size - 1], batches)
  }
}

proof fn first_lines_are_as_large(
  combined: Combined,
  dishes: [Dish],
  substitutions: Substitutions,
  count: Int,
) {
  require combined.combines(dishes), 0 <= count <= dishes.size

  spec needs = combined.recipe.needs[..combined.starts[count]]
  claim rules.worst_shortfall(needs) == menu_rules.worst_shortfall(dishes[..count])
  claim rules.worst_penalty(needs, substitutions)
    == menu_rules.worst_penalty(dishes[..count], substitutions)

  if count > 0 {
    spec last = dishes[count - 1]
    first_lines_are_as_large(combined, dishes, substitutions, count - 1)
    multiples_are_as_large(
      combined.recipe.needs,
      combined.starts[count - 1],
      last.recipe.needs,
      last.batches,
      substitutions,
    )
  }
}

pub proof fn combining_keeps_the_limit(
  combined: Combined,
  dishes: [Dish],
  substitutions: Substitutions,
) {
  require combined.combines(dishes)

  claim rules.is_within_limit(combined.recipe, substitutions)
    == menu_rules.is_within_limit(dishes, substitutions)

  first_lines_are_as_large(combined, dishes, substitutions, dishes.size)
}

pub proof fn no_need_exceeds_the_whole(dishes: [Dish]) {
  claim menu_rules.worst_shortfall(dishes) >= 0
  claim every dish in dishes {
    every need in dish.recipe.needs {
      need.quantity * dish.batches <= menu_rules.worst_shortfall(dishes)
    }
  }

  if dishes.last() is some(last) { no_need_exceeds_the_whole(dishes[..dishes.size - 1]) }
}
