// The private steps of the calls in makeable.stet.

part of makeable

// Whether the score stays within max_score, even if every unit is met in the dearest way.
fn score_fits(checked: Recipe, substitutions: Substitutions) -> Bool {
  claim result == rules.is_within_limit(checked, substitutions)

  var shortfall: i128 = 0, penalty: i128 = 0
  for at, need in checked.needs {
    invariant shortfall == rules.worst_shortfall(checked.needs[..at])
    invariant penalty == rules.worst_penalty(checked.needs[..at], substitutions)
    invariant shortfall <= max_score and penalty <= max_score

    // The costs of an empty need are still compared with prices, so they have to fit too.
    units = i128(max(need.quantity, 1))
    dearest = substitutions.replacing(need.ingredient).max_by(swap => swap.penalty)?.penalty else 0
    shortfall += units * i128(need.weight)
    penalty += units * i128(dearest)
    prove dearest == rules.dearest(substitutions.replacing(need.ingredient))
    if shortfall > max_score or penalty > max_score { return false }
  }

  true
}

// The positions of the recipes that a ranking has to have.
fn Catalog.shortlist(self, on_hand: Stock) -> List<Size> {
  claim result.all_distinct(at => at)
  claim every at, each in @recipes {
    if rules.is_worth_ranking(each, @substitutions, on_hand) { result.has(at) }
  }

  shortlist = @index.shortlist(on_hand).keys()
  prove every at, each in @recipes {
    if rules.can_use(each, @substitutions, on_hand) { shortlist.has(at) }
  }

  prove every at, each in @recipes {
    if rules.is_worth_ranking(each, @substitutions, on_hand) { shortlist.has(at) }
  } by {
    if not rules.can_use(each, @substitutions, on_hand) {
      rules.worth_ranking_without_stock(each, @substitutions, on_hand)
    }
  }

  shortlist
}

// Returns each recipe's allocation, and the search for the purchases that would complete it.
fn Catalog.solve_each(
  self,
  shortlist: [Size],
  on_hand: Stock,
) -> (List<Allocation>, List<RecipeSearch>) {
  from self

  claim @has_solved(shortlist, result.0, result.1, on_hand)

  var allocations = List<Allocation>(), searches = List<RecipeSearch>()
  for at in shortlist {
    solved = network.solve(@recipes[at], @substitutions, on_hand)
    searches.push(purchase.search_with_first_trial(@recipes[at], solved))
    allocations.push(solved.allocation)
  }

  (allocations, searches)
}

// The recipe has to need some units that aren't optional.
fn Catalog.largest_possible(self, name: Str, on_hand: Stock) -> Quantity {
  claim every batches in 1..=Int.max_value() {
    @is_possible(name, batches, on_hand) == (batches <= result)
  }

  // The doubling stops before it can overflow, since over max_score batches are too large.
  var possible: Quantity = 0, too_many: Quantity = 1
  while @can_make(name, too_many, on_hand) {
    // `possible` is the last number that worked, if any has.
    invariant possible < too_many and (possible == 0 or @is_possible(name, possible, on_hand))

    possible = too_many
    too_many *= 2
  }

  while too_many - possible > 1 {
    invariant possible < too_many and (possible == 0 or @is_possible(name, possible, on_hand))
    invariant not @is_possible(name, too_many, on_hand)

    middle = possible + (too_many - possible) / 2
    if @can_make(name, middle, on_hand) { possible = middle } else { too_many = middle }
  }

  prove every batches in 1..=Int.max_value() {
    @is_possible(name, batches, on_hand) == (batches <= possible)
  } by {
    if batches <= possible {
      fewer_batches_are_possible(self, name, batches, possible, on_hand)
    } else {
      // If this many were possible, `too_many` would be too.
      fewer_batches_are_possible(self, name, too_many, batches, on_hand)
    }
  }

  possible
}

fn Catalog.can_make(self, name: Str, batches: Quantity, on_hand: Stock) -> Bool {
  claim result == @is_possible(name, batches, on_hand)

  @plan([MenuLine { recipe: name, batches }], on_hand).is_complete() catch e {
    match e {
      :too_large => false
      :unknown_recipe(_) => panic("the recipe has been looked up")
    }
  }
}

fn Catalog.look_up(self, lines: [MenuLine]) -> List<Dish> fails MenuError {
  claim if succeeds { result == @dishes(lines) }
  claim succeeds == every line in lines { @has_recipe(line.recipe) }
  claim if fails {
    fails :unknown_recipe(name) and @is_first_unknown(name, lines)
  }

  var dishes = List<Dish>()
  for done, line in lines {
    invariant dishes == @dishes(lines[..done])

    at = @positions.get(line.recipe) else fail :unknown_recipe(line.recipe)
    dishes.push(Dish { recipe: @recipes[at], batches: line.batches })
  }

  dishes
}
