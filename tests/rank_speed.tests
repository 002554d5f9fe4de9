// Rankings in which hundreds of ingredients could each be the purchase. These fail by running out
// of time, if not by a wrong answer.

import makeable { Catalog, Need, Purchase, Recipe, Score, Stock, Substitution }
import random
import ./helpers { allow, need, part, recipe }

fn size(number: Int) -> Text { "size {number}" }

// Each size replaces the smaller ones that are within reach, at the square of the gap.
fn larger_for_smaller(count: Size, reach: Size) -> List<Substitution> {
  var swaps = List<Substitution>()
  for small in 0..count {
    for gap in 1..min(reach + 1, count - small) {
      swaps.push(allow(size(small + gap), size(small), gap * gap))
    }
  }

  swaps
}

fn just_enough(needs: [Need]) -> Stock {
  var stock = Stock.new()
  for wanted in needs { stock.add(wanted.ingredient, wanted.quantity) }
  stock
}

test "a kit of 300 graded sizes is ranked when it lacks the smallest, or the smallest two" {
  (lacking, quantity) = each((1, 5000), (2, 5101))
  needs = List.filled_by(300, i => need(if i == 0 { 5000 } else { 100 + i }, size(i)))
  catalog = Catalog.new([Recipe { name: "kit", needs }], larger_for_smaller(300, reach: 300))
  ranking = catalog.rank(just_enough(needs[lacking..]))
  expect ranking.recipes.map(found => found.score) == [Score { shortfall: quantity }]
  expect ranking.purchase
    == Purchase { ingredient: size(lacking - 1), quantity, completes: ["kit"] }
}

test "a kit of 1,000 sizes, each replaced by the next five, is ranked when it lacks the smallest" {
  needs = List.filled_by(1000, i => need(if i == 0 { 500 } else { 100 + 37 * i % 100 }, size(i)))
  catalog = Catalog.new([Recipe { name: "kit", needs }], larger_for_smaller(1000, reach: 5))
  ranking = catalog.rank(just_enough(needs[1..]))
  expect ranking.recipes.map(found => found.score) == [Score { shortfall: 500 }]
  expect ranking.purchase == Purchase { ingredient: size(0), quantity: 500, completes: ["kit"] }
}

test "1,000 recipes that lack cheese are ranked, though it has 1,000 substitutes" {
  set_time_limit(120s)
  has_gratin = each(false, true)
  var recipes = List.filled_by(1000, n => recipe("pie {n}", [("flour", 100), ("cheese", n + 1)]))
  var scores = List.filled_by(1000, n => Score { shortfall: n + 1 })
  if has_gratin {
    recipes.push(recipe("gratin", [("cheese 700", 1)]))
    scores.insert(0, Score { shortfall: 1 })
  }

  swaps = List.filled_by(1000, n => allow("cheese {n + 1}", "cheese", n + 1))
  ranking = Catalog.new(recipes, swaps).rank(Stock.of([("flour", 100)]))
  expect ranking.recipes.map(found => found.score) == scores
  expect ranking.purchase == Purchase {
    ingredient: if has_gratin { "cheese 700" } else { "cheese" },
    quantity: 1000,
    completes: recipes.map(it => it.name).sorted(),
  }
}

// The kit lacks a few of its sizes, and any size from the largest of those would complete it. The
// lid is one unit short of a larger size, which decides the purchase.
test "a graded kit is ranked in time, whichever of its sizes is the purchase" {
  for seed in 0..8 {
    var rng = random.new(u64(seed))
    needs = List.filled_by(120, i => need(if i == 0 { 3000 } else { 50 + rng.below(200) }, size(i)))
    lacking = [0] + List.filled_by(rng.below(3), _ => rng.below(40))
    wanted = 40 + rng.below(80)
    lid = recipe("lid", [(size(wanted), 1 + needs[wanted..].sum(it => it.quantity))])
    recipes = [Recipe { name: "kit", needs }, lid]
    stock = just_enough(needs.filter(it => not lacking.any(i => size(i) == it.ingredient)))
    expect Catalog.new(recipes, larger_for_smaller(120, reach: 120)).rank(stock).purchase
      == Purchase {
        ingredient: size(wanted),
        quantity: needs.sum(it => it.quantity - stock.quantity(it.ingredient)),
        completes: ["kit", "lid"],
      }
  }
}

// Each spare replaces every part that the kit lacks, or else frees a stand-in for it, of which
// there may be too few. The penalties may all tie, or seldom.
test "a kit is ranked in time, however its thousands of substitutes compare" {
  spares = List.filled_by(4000, n => "spare {n}")
  for seed in 0..12 {
    var rng = random.new(u64(seed))
    most_penalty = [1, 3, 1000][seed % 3]
    var needs = List<Need>(), held = List<Need>(), swaps = List<Substitution>()
    var totals = spares.map(_ => 0), can_be_completed = true
    for n in 0..2 + rng.below(3) {
      quantity = 2 + rng.below(100)
      needs.push(Need { ingredient: "part {n}", quantity, weight: 1 + rng.below(3) })
      var replaced = "part {n}"
      if rng.below(2) == 0 {
        replaced = "stand-in {n}"
        is_enough = rng.below(4) > 0
        can_be_completed = can_be_completed and is_enough
        held.push(need(if is_enough { quantity } else { quantity - 1 }, replaced))
        swaps.push(allow(replaced, "part {n}", 1))
      }

      for at, spare in spares {
        penalty = rng.below(most_penalty)
        swaps.push(allow(spare, replaced, penalty))
        totals[at] += quantity * penalty
      }
    }

    cheapest = List.filled_by(spares.size, at => (totals[at], spares[at])).sorted()[0].1
    catalog = Catalog.new([Recipe { name: "kit", needs: needs + held }], swaps)
    expect catalog.rank(just_enough(held)).purchase?.ingredient
      == if can_be_completed { cheapest } else { none }
  }
}

test "a need with a thousand substitutes in stock is ranked when it's one unit short" {
  count = 1000
  swaps = List.filled_by(count, n => allow(part(n), "bolt", n))
  var stock = Stock.new()
  for n in 0..count { stock.add(part(n), 1) }

  catalog = Catalog.new([recipe("kit", [("bolt", count + 1)])], swaps)
  expect catalog.rank(stock).purchase
    == Purchase { ingredient: "bolt", quantity: 1, completes: ["kit"] }

  // Another recipe may make any of them the purchase.
  both = Catalog.new(catalog.recipes + [recipe("lid", [(part(700), 2)])], swaps)
  expect both.rank(stock).purchase
    == Purchase { ingredient: part(700), quantity: 1, completes: ["kit", "lid"] }
}
