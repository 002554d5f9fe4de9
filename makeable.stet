// Ranks recipes, kits or builds by how closely the stock on hand meets their needs, allowing costed
// substitutes without counting any supply twice. It also plans and makes menus from one stock.
//
// This file has what a user can call, and what each call claims. The types below are described in
// the files that they come from, and a stock's methods are in stock.stet.

pub module

part catalog_helpers, catalog_rules, proofs/catalog

import ./allocation
import ./index { Index }
import ./menu { Combined, Dish }
import ./menu_rules
import ./network
import ./purchase { RecipeSearch }
import ./recipe { Substitutions }
import ./rules
import ./score
import ./stock

pub type Quantity = recipe.Quantity
pub type Penalty = recipe.Penalty
pub type Weight = recipe.Weight
pub type Need = recipe.Need
pub type Recipe = recipe.Recipe
pub type Substitution = recipe.Substitution
pub type Stock = stock.Stock
pub type TooMuchStock = stock.TooMuchStock
pub type Score = score.Score
pub type Allocation = allocation.Allocation
pub type Portion = allocation.Portion
pub type Swap = allocation.Swap
pub type Shortage = allocation.Shortage
pub type LeftOut = allocation.LeftOut
pub type Purchase = purchase.Purchase
pub type MenuLine = menu.MenuLine
pub type MenuPlan = menu.MenuPlan

// The most that a recipe's or a menu's shortfall or penalty may come to. The solver adds up several
// such numbers, and the sum has to fit in an Int.
pub const max_score = 1_000_000_000_000_000_000

// Each case holds the name of the recipe that's at fault.
pub type CatalogError = duplicate_recipe(Text) | score_too_large(Text)

CatalogError is Shown {
  fn text(self) -> Text {
    match self {
      :duplicate_recipe(name) => "there's more than one recipe called {name}"
      :score_too_large(name) => "the score of {name} could exceed {max_score.with_commas()}"
    }
  }
}

pub type MenuError = unknown_recipe(Text) | too_large

MenuError is Shown {
  fn text(self) -> Text {
    match self {
      :unknown_recipe(name) => "there's no recipe called {name}"
      :too_large => "the score of the menu could exceed {max_score.with_commas()}"
    }
  }
}

// A menu can't be made until this is bought.
pub data NotEnoughStock { shopping_list: List<Shortage> }

NotEnoughStock is Shown {
  fn text(self) -> Text {
    items = @shopping_list.map(item => "{item.quantity} {item.ingredient}")
    "the menu is short of {items.join(", ")}"
  }
}

// There's no limit for a recipe that needs no units but optional ones.
pub type MostBatches = at_most(Quantity) | no_limit

pub data Ranking {
  // The best comes first, and those with equal scores are in the order of their names.
  recipes: List<Allocation>,

  // What would complete the most recipes that aren't complete yet, or none if nothing would.
  purchase: Purchase?,
}

// Recipes and substitutions, ready to be tried against any stock.
pub type Catalog {
  pub readonly recipes: List<Recipe>,
  positions: Map<Text, Size>,
  substitutions: Substitutions,
  index: Index,
}
  claim every name, at in @positions { at < @recipes.size and @recipes[at].name == name }
  claim every at, each in @recipes { @positions.get(each.name) == at }
  claim @index.is_complete(@recipes, @substitutions)

pub fn Catalog.new(recipes: [Recipe], declared: [Substitution] = []) -> Catalog fails CatalogError {
  claim if succeeds {
    result.recipes == recipes and result.substitutions.are_exactly(declared)
  }

  spec allowed = Substitutions.new(declared)
  claim succeeds
    == (recipes.all_distinct(each => each.name)
      and every each in recipes { rules.is_within_limit(each, allowed) })

  // A refusal names a recipe that has the fault.
  claim if fails :duplicate_recipe(name) { recipes.count(each => each.name == name) > 1 }
  claim if fails :score_too_large(name) {
    any each in recipes {
      each.name == name and not rules.is_within_limit(each, allowed)
    }
  }

  substitutions = Substitutions.new(declared)
  var positions = Map<Text, Size>()
  for at, each in recipes {
    prove if positions.has(each.name) { recipes[..at].count(it => it.name == each.name) > 0 }
    if positions.has(each.name) { fail :duplicate_recipe(each.name) }
    if not score_fits(each, substitutions) { fail :score_too_large(each.name) }
    positions[each.name] = at
  }

  index = Index.new(recipes, substitutions)
  Catalog { recipes, positions, substitutions, index }
}

// Returns the best allocation for one recipe, or none if no recipe has that name.
pub fn Catalog.allocate(self, name: Str, on_hand: Stock) -> Allocation? {
  claim (result is none) == @recipes.all(each => each.name != name)
  claim if result is some(found) { found.recipe == name and @is_best(found, on_hand) }

  network.solve(@recipes[try @positions.get(name)], @substitutions, on_hand).allocation
}

// Tries each recipe against the whole stock. A recipe is left out only if it can use nothing that's
// in stock, and no single purchase would complete it.
pub fn Catalog.rank(self, on_hand: Stock) -> Ranking {
  claim every found in result.recipes { @is_best(found, on_hand) }
  claim every each in @recipes {
    if rules.is_worth_ranking(each, @substitutions, on_hand) {
      any found in result.recipes { found.recipe == each.name }
    }
  }

  claim every later in 0..result.recipes.size {
    every earlier in 0..later {
      rules.ranks_above(result.recipes[earlier], result.recipes[later])
    }
  }

  claim result.recipes.all_distinct(found => found.recipe)

  claim if result.purchase is some(buy) {
    rules.keeps_its_word(buy, @recipes, @substitutions, on_hand)
  }

  claim rules.is_unbeaten(result.purchase, @recipes, @substitutions, on_hand)

  var (ranked, searches) = @solve_each(@shortlist(on_hand), on_hand)
  ranked.sort_by(each => (each.score, each.recipe[..]))
  best = purchase.best(searches, proof_only(@recipes), @substitutions, on_hand)
  Ranking { recipes: ranked, purchase: best }
}

// Shares the stock among all of a menu's lines, for the best total score. Among sharings with that
// total, the first line is short of as few units as it can be, then the second, and so on.
pub fn Catalog.plan(self, lines: [MenuLine], on_hand: Stock) -> MenuPlan fails MenuError {
  claim if succeeds {
    menu_rules.is_best(result, @dishes(lines), @substitutions, on_hand)
  }

  claim if succeeds {
    menu_rules.serves_optional(result.lines, @dishes(lines), @substitutions, on_hand)
  }

  claim if succeeds { result.is_complete() == @has_enough(lines, on_hand) }
  claim if succeeds { menu_rules.lists_shortages(result) }
  claim if succeeds {
    menu_rules.is_shortest(result.shopping_list, @dishes(lines), @substitutions, on_hand)
  }

  claim succeeds == @accepts(lines)
  claim if fails :unknown_recipe(name) { @is_first_unknown(name, lines) }
  claim if fails :too_large {
    every line in lines { @has_recipe(line.recipe) }
  }

  dishes = @look_up(lines)
  proof menu.no_need_exceeds_the_whole(dishes)
  combined = Combined.of(dishes) else fail :too_large
  proof menu.combining_keeps_the_limit(combined, dishes, @substitutions)
  if not score_fits(combined.recipe, @substitutions) { fail :too_large }
  plan = combined.plan(dishes, @substitutions, on_hand)
  proof menu_rules.best_is_full_if_any_is(plan, dishes, @substitutions, on_hand)
  plan
}

// Plans a menu, and takes what the plan uses out of the stock. A refusal leaves the stock alone.
pub fn Catalog.make(self, lines: [MenuLine], edit on_hand: Stock) -> MenuPlan
    fails MenuError | NotEnoughStock {
  claim succeeds == (@accepts(lines) and @has_enough(lines, old on_hand))
  claim if fails { identical(on_hand, old on_hand) }
  claim if succeeds {
    result == @plan(lines, old on_hand) and every name: Text {
      on_hand.quantity(name) == (old on_hand).quantity(name) - menu_rules.used(result.lines, name)
    }
  }

  claim if fails NotEnoughStock { shopping_list } {
    shopping_list == @plan(lines, old on_hand).shopping_list
  }

  plan = @plan(lines, on_hand)
  if not plan.is_complete() { fail NotEnoughStock { shopping_list: plan.shopping_list } }
  plan.take_from(edit on_hand)
  plan
}

// Returns the most batches for which a menu of just this recipe is accepted and complete, or none
// if no recipe has that name.
pub fn Catalog.most_batches(self, name: Str, on_hand: Stock) -> MostBatches? {
  claim (result is none) == not @has_recipe(name)
  claim if result is some(most) {
    (most is :no_limit)
      == every need in @recipe_named(name).needs { need.quantity == 0 or need.is_optional }
  }

  claim if result is some(:at_most(most)) {
    every batches in 1..=Int.max_value() {
      @is_possible(name, batches, on_hand) == (batches <= most)
    }
  }

  at = try @positions.get(name)
  if @recipes[at].needs.all(need => need.required_units() == 0) { return :no_limit }
  :at_most(@largest_possible(name, on_hand))
}
