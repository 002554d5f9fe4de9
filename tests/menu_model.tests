// Compares menus with a model that tries every way to meet each unit, and shares no code with them.

import makeable {
  Catalog, LeftOut, MenuLine, MenuPlan, Need, NotEnoughStock, Recipe, Score, Shortage, Stock,
  Substitution, Swap,
}
import random

const names: List<Text> = ["B", "a", "c", "é"]

data Week {
  recipes: List<Recipe>,
  substitutions: List<Substitution>,
  stock: List<Int>,  // A quantity for each of the names.
  lines: List<MenuLine>,
}

// There are few weights and penalties, so that lines often tie. An odd seed gives the same week as
// the one before it, with some of its needs optional.
fn random_week(seed: Int) -> Week {
  var rng = random.new(u64(seed / 2))
  var recipes = List.filled_by(4, at => Recipe {
    name: "{at}",
    needs: List.filled_by(rng.below(4), _ => Need {
      ingredient: names[rng.below(names.size)],
      quantity: rng.below(3),
      weight: 1 + rng.below(4) / 3,
    }),
  })

  substitutions = List.filled_by(rng.below(8), _ => Substitution {
    substitute: names[rng.below(names.size)],
    replaces: names[rng.below(names.size)],
    penalty: rng.below(2),
  })

  lines =
    List.filled_by(rng.below(7), _ => MenuLine { recipe: "{rng.below(4)}", batches: rng.below(3) })

  stock: List<Int> = names.map(_ => rng.below(4))
  for edit recipe in recipes {
    for edit need in recipe.needs { need.is_optional = seed % 2 == 1 and rng.below(2) == 0 }
  }

  Week { recipes, substitutions, stock, lines }
}

fn Week.catalog(self) -> Catalog { Catalog.new(@recipes, @substitutions) }

fn Week.on_hand(self) -> Stock {
  var stock = Stock.new()
  for at, name in names { stock.add(name, @stock[at]) }
  stock
}

fn Week.plan(self) -> MenuPlan { @catalog().plan(@lines, @on_hand()) }

fn Week.needs(self, line: MenuLine) -> List<Need> {
  recipe = @recipes.first_where(it => it.name == line.recipe) else panic("not a recipe")
  recipe.needs.map(need => Need { ..need, quantity: need.quantity * line.batches })
}

// The scores of the ways in which an ingredient could meet one unit of a need.
fn Week.costs(self, need: Need, name: Str) -> List<Score> {
  var costs = @substitutions
    .filter(swap => swap.replaces == need.ingredient and swap.substitute == name)
    .map(swap => Score { penalty: swap.penalty, swapped: 1 })

  if name == need.ingredient { costs.push(Score {}) }
  costs
}

fn add(a: Score, b: Score, times: Int = 1) -> Score {
  Score {
    shortfall: a.shortfall + b.shortfall * times,
    penalty: a.penalty + b.penalty * times,
    swapped: a.swapped + b.swapped * times,
  }
}

// A total, and the units that each line is short of. The least is the best.
type Outcome = (Score, List<Int>)

fn keep_best(edit outcomes: Map<List<Int>, Outcome>, left: List<Int>, outcome: Outcome) {
  edit best = outcomes.get_or_insert(left, outcome)
  if outcome < best { best = outcome }
}

// Goes unit by unit, and keeps the best outcome for each stock that could be left.
fn Week.best_outcome(self) -> Outcome {
  var outcomes = Map<List<Int>, Outcome>()
  outcomes[@stock] = (Score {}, @lines.map(_ => 0))
  for at, line in @lines {
    for unit in @needs(line).flat_map(need => List.filled(need.quantity, need)) {
      if unit.is_optional { continue }
      costs = names.map(name => @costs(unit, name))
      var next = Map<List<Int>, Outcome>()
      for left, outcome in outcomes {
        var short = copy outcome.1
        short[at] += 1
        keep_best(edit next, left, (add(outcome.0, Score { shortfall: unit.weight }), short))
        for source in 0..names.size {
          if left[source] == 0 { continue }
          var less = copy left
          less[source] -= 1
          for cost in costs[source] {
            keep_best(edit next, less, (add(outcome.0, cost), outcome.1))
          }
        }
      }

      outcomes = next
    }
  }

  outcomes.values().min() else panic("every unit can go short")
}

fn used(plan: MenuPlan, name: Str) -> Int {
  plan.lines.sum(line => line.portions.filter(it => it.supply == name).sum(it => it.quantity))
}

// The position of the name that one unit of an optional need would take, and its penalty. The names
// are in order, so the lowest position wins a tie.
fn Week.first_choice(self, need: Need, left: [Int]) -> (Int, Int)? {
  var options = List<(Score, Int)>()
  for source, name in names {
    if left[source] > 0 {
      options.extend(@costs(need, name).map(cost => (cost, source)))
    }
  }

  (cost, source) = try options.min()
  (source, cost.penalty)
}

test "optional needs get what the others leave, just as if they took it a unit at a time" {
  var swapped = 0, left_out = 0
  for seed in 1..6000 by 2 {
    week = random_week(seed)
    plan = week.plan()
    required = plan.lines.flat_map(line => line.portions).filter(it => not it.is_optional)
    var left = copy week.stock
    for source, name in names {
      left[source] -= required.filter(it => it.supply == name).sum(it => it.quantity)
    }

    for at, line in plan.lines {
      var swaps = List<Swap>(), missed = List<LeftOut>()
      for need in week.needs(week.lines[at]).filter(need => need.is_optional) {
        var taken = Map<(Int, Int), Int>(), quantity = need.quantity
        while quantity > 0 and week.first_choice(need, left) is some(choice) {
          taken.increment(choice)
          left[choice.0] -= 1
          quantity -= 1
        }

        if quantity > 0 {
          missed.push(LeftOut { ingredient: need.ingredient, quantity })
        }

        for (source, penalty), units in taken {
          (substitute, replaces) = (names[source], need.ingredient)
          if substitute == replaces { continue }
          swaps.push(Swap { substitute, replaces, quantity: units, penalty, is_optional: true })
        }
      }

      expect line.swaps().filter(swap => swap.is_optional) == swaps and line.left_out() == missed
      swapped += swaps.size
      left_out += missed.size
    }

    for source, name in names { expect used(plan, name) == week.stock[source] - left[source] }
  }

  expect swapped > 300 and left_out > 300
}

test "the total, and what each line is short of, are those of an exhaustive search" {
  for seed in 0..3000 {
    week = random_week(seed)
    plan = week.plan()
    short = plan.lines.map(line => line.shortages().sum(it => it.quantity))
    expect (plan.total, short) == week.best_outcome()
    expect plan.is_complete() == short.all(units => units == 0)
  }
}

test "each line accounts for its own needs and score, and together they fit the stock" (seed: u32) {
  week = random_week(seed)
  plan = week.plan()
  expect plan.lines.map(line => line.recipe) == week.lines.map(line => line.recipe)
  for at, name in names { expect used(plan, name) <= week.stock[at] }

  var total = Score {}
  for at, line in plan.lines {
    needs = week.needs(week.lines[at])
    for position, need in needs {
      expect line.portions.filter(it => it.need == position).sum(it => it.quantity) == need.quantity
    }

    var score = Score {}
    for portion in line.portions {
      need = needs[portion.need]
      expect portion.quantity > 0 and portion.ingredient == need.ingredient
      expect portion.is_optional == need.is_optional
      if need.is_optional {
        expect portion.unit_cost == Score {}
      } else if portion.supply is some(name) {
        expect week.costs(need, name).has(portion.unit_cost)
      } else {
        expect portion.unit_cost == Score { shortfall: need.weight }
      }

      score = add(score, portion.unit_cost, times: portion.quantity)
    }

    expect line.score == score and line.portions.map(portion => portion.need).is_sorted()
    total = add(total, score)
  }

  expect plan.total == total
}

test "one line of one batch gets the very allocation that its recipe does" {
  for seed in 0..2000 {
    week = random_week(seed)
    catalog = week.catalog()
    for recipe in week.recipes {
      plan = catalog.plan([MenuLine { recipe: recipe.name, batches: 1 }], week.on_hand())
      expect catalog.allocate(recipe.name, week.on_hand()) == plan.lines[0]
    }
  }
}

test "adding stock never worsens the total" (seed: u32, more: u8) {
  week = random_week(seed)
  for name in names {
    var stock = week.on_hand()
    stock.add(name, more)
    expect week.catalog().plan(week.lines, stock).total <= week.plan().total
  }
}

test "the shopping list adds up the shortages, completes the menu, and has the fewest units" {
  for seed in 0..1000 {
    var week = random_week(seed)
    plan = week.plan()
    shortages = plan.lines.flat_map(line => line.shortages())
    totals = names.map(ingredient => Shortage {
      ingredient,
      quantity: shortages.filter(it => it.ingredient == ingredient).sum(it => it.quantity),
    })

    expect plan.shopping_list == totals.filter(it => it.quantity > 0)

    // With equal weights, the best shortfall is the fewest units that any sharing is short of. A
    // unit that's bought can make up for only one of those.
    for edit recipe in week.recipes {
      for edit need in recipe.needs { need.weight = 1 }
    }

    expect plan.shopping_list.sum(it => it.quantity) == week.best_outcome().0.shortfall

    for at, bought in totals { week.stock[at] += bought.quantity }
    expect week.plan().is_complete()
  }
}

test "making a menu takes out exactly what its plan uses, or nothing at all" {
  for seed in 0..1000 {
    week = random_week(seed)
    plan = week.plan()
    var stock = week.on_hand()
    if plan.is_complete() {
      expect week.catalog().make(week.lines, edit stock) == plan
      for at, name in names {
        expect stock.quantity(name) == week.stock[at] - used(plan, name)
      }
    } else {
      expect week.catalog().make(week.lines, edit stock) fails NotEnoughStock {
        shopping_list: plan.shopping_list,
      }

      expect stock.quantities == week.on_hand().quantities
    }
  }
}

test "the most batches is where an exhaustive search first goes short" {
  for seed in 0..600 {
    var week = random_week(seed)
    for recipe in week.catalog().recipes {
      most = week.catalog().most_batches(recipe.name, week.on_hand())
      expect (most == :no_limit) == recipe.needs.all(need => need.quantity == 0 or need.is_optional)
      if most == :no_limit { continue }

      week.lines = [MenuLine { recipe: recipe.name, batches: 1 }]
      while week.best_outcome().0.shortfall == 0 { week.lines[0].batches += 1 }
      expect most == :at_most(week.lines[0].batches - 1)
    }
  }
}
