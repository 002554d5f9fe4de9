// The private steps of the calls in makeable.stet.

part of makeable

// Whether the score stays within max_score, even if every unit is met in the dearest way.
fn score_fits(checked: Recipe, substitutions: Substitutions) -> Bool {
  claim result == rules.is_within_limit(checked, substitutions)

  var shortfall: i128 = 0, penalty: i128 = 0
  for at, need in checked.needs {
    invariant shortfall == rules.worst_shortfall(checked.needs[..at])
    invariant penalty == rules.worst_penalty(checked.needs[..at], substitutions)
    invariant shortfall <= max_score and penalty <= max_score

    // The costs of an empty need are still compared with prices, so they have to fit too.
    units = i128(max(need.quantity, 1))
    dearest = substitutions.replacing(need.ingredient).max_by(swap => swap.penalty)?.penalty else 0
    shortfall += units * i128(need.weight)
    penalty += units * i128(dearest)
    prove dearest == rules.dearest(substitutions.replacing(need.ingredient))
    if shortfall > max_score or penalty > max_score { return false }
  }

  true
}

fn Catalog.can_make(self, name: Str, batches: Quantity, on_hand: Stock) -> Bool {
  claim result == @is_possible(name, batches, on_hand)

  @plan([MenuLine { recipe: name, batches }], on_hand).is_complete() catch e {
    match e {
      :too_large => false
      :unknown_recipe(_) => panic("the recipe has been looked up")
    }
  }
}

fn Catalog.look_up(self, lines: [MenuLine]) -> List<Dish> fails MenuError {
  claim if succeeds { result == @dishes(lines) }
  claim succeeds == every line in lines { @has_recipe(line.recipe) }
  claim if fails {
    fails :unknown_recipe(name) and @is_first_unknown(name, lines)
  }

  var dishes = List<Dish>()
  for done, line in lines {
    invariant dishes == @dishes(lines[..done])

    at = @positions.get(line.recipe) else fail :unknown_recipe(line.recipe)
    dishes.push(Dish { recipe: @recipes[at], batches: line.batches })
  }

  dishes
}
