// Finds the one ingredient that would complete the most recipes.
//
// Trying an ingredient means solving a recipe again, and there may be thousands to try. So each is
// given the benefit of the doubt, and only the one that then looks best is tried. If it still looks
// best afterward, it is.
//
// What's known is kept by recipe, in a RecipeSearch. To compare the ingredients, it's added up by
// ingredient, in an IngredientOutlook.

part proofs/outlooks

import ./budgets
import ./findings { Findings }
import ./network { Solved }
import ./recipe { Recipe, Substitutions }
import ./rules
import ./stock { Stock }

// The quantity is on top of what's in stock. It's the least that's enough for whichever one of the
// recipes is made. Their names are in order.
pub data Purchase { ingredient: Text, quantity: Int, completes: List<Text> }

// The search for the purchases that would complete one recipe.
pub type RecipeSearch {
  pub readonly recipe: read Recipe,
  findings: Findings,

  // Without this, each trial has to solve the recipe again first.
  kept: Frozen<Solved>?,
}

// Tries the likeliest purchase while the recipe's plan is at hand, so that most recipes are solved
// only once.
pub fn search_with_first_trial(recipe: Recipe, solved: Solved) -> RecipeSearch {
  from recipe
  proved require solved.is_well_formed()

  claim result.recipe == recipe
  claim every substitutions: Substitutions {
    every stock: Stock {
      if solved.describes(recipe, substitutions, stock) { result.is_sound(substitutions, stock) }
    }
  }

  var findings = Findings.of(solved)
  if findings.likeliest() is some(ingredient) { findings.try_buying(ingredient, solved) }

  kept = if is_worth_keeping(solved, findings) { Frozen.of(solved) } else { none }
  RecipeSearch { recipe, findings, kept }
}

// A whole catalog's plans would take a lot of memory. So one is only kept if it was slow to find,
// and more trials may need it.
fn is_worth_keeping(solved: Solved, findings: Findings) -> Bool {
  solved.plan.solution.effort > budgets.passes_to_keep_a_plan * solved.problem.routes.size
    and findings.untried_count() > 0
}

// All that it holds is true of its recipe.
pub spec fn RecipeSearch.is_sound(self, substitutions: Substitutions, stock: Stock) -> Bool {
  @findings.quantity >= 0
    and (if @kept is some(solved) { solved.describes(@recipe, substitutions, stock) })
    and every ingredient: Text {
      every quantity: Int {
        @findings.is_right_about_purchase(
          ingredient,
          quantity,
          rules.is_completed_by(@recipe, substitutions, stock, ingredient, quantity),
        )
      }
    }
}

// The best that buying one ingredient could turn out to be, over all of the recipes.
data IngredientOutlook {
  ingredient: Text,
  positions: List<Size>,  // In the list of searches, those of the recipes that it might complete.
  quantity: Int,

  // The sums are of the recipes' scores, if each has just enough to be complete.
  penalty: i128,
  swapped: i128,
}

// There has to be a search for each of the recipes that a purchase could complete.
pub fn best(
  take searches: List<RecipeSearch>,
  recipes: ProofOnly<[Recipe]>,
  substitutions: Substitutions,
  stock: Stock,
) -> Purchase? {
  proved require is_shortlist(searches, recipes, substitutions, stock)
  proved require every search in searches { search.is_sound(substitutions, stock) }

  claim if result is some(buy) { rules.keeps_its_word(buy, recipes, substitutions, stock) }
  claim rules.is_unbeaten(result, recipes, substitutions, stock)

  spec first = searches
  var outlooks = Heap.of(outlooks_for(searches), is_better)
  while not outlooks.is_empty() {
    invariant is_heap(outlooks.items(), is_better)
    invariant cover_all(outlooks.items(), first, substitutions, stock)

    // An outlook that was made before a trial is still a bound after it, since this holds.
    invariant follow_from(searches, first, substitutions, stock)

    spec all = outlooks.items()
    hoped = outlooks.pop(is_better) else panic("it isn't empty")

    // Trials only make outlooks look worse, so one needn't be updated until it comes to the top.
    outlook = IngredientOutlook.of(hoped.ingredient, hoped.positions, searches)
    proof updating_still_covers(hoped, outlook, searches, first, substitutions, stock)
    if outlook == hoped {
      untried =
        outlook.positions.filter(at => not searches[at].findings.is_confirmed(outlook.ingredient))
      if untried.is_empty() {
        buy = outlook.purchase(searches)
        proof confirmed_keeps_its_word(buy, outlook, searches, first, recipes, substitutions, stock)
        proof best_outlook_is_unbeaten(buy, all, first, recipes, substitutions, stock)
        return buy
      }

      for at in untried {
        searches[at].try_buying(outlook.ingredient, substitutions, stock)
      }
    }

    if not outlook.positions.is_empty() { outlooks.push(outlook, is_better) }
  }

  none
}

fn is_better(a: IngredientOutlook, b: IngredientOutlook) -> Bool {
  (-a.positions.size, a.quantity, a.penalty, a.swapped, a.ingredient[..])
    < (-b.positions.size, b.quantity, b.penalty, b.swapped, b.ingredient[..])
}

fn outlooks_for(searches: [RecipeSearch]) -> List<IngredientOutlook> {
  claim every outlook in result {
    outlook.positions.size > 0
      and outlook.is_tidy(searches)
      and lists_all(outlook.positions, outlook.ingredient, searches)
  }

  claim every search in searches {
    every ingredient, _ in search.findings.by_ingredient {
      any outlook in result { outlook.ingredient == ingredient }
    }
  }

  var positions = Map<Text, List<Size>>()
  for at, search in searches {
    invariant every name, listed in positions {
      is_rising(listed, at) and has_holder(listed, name, searches)
    }

    invariant every done in 0..at {
      every name, _ in searches[done].findings.by_ingredient { is_listed(positions, name, done) }
    }

    for ingredient, _ in search.findings.by_ingredient {
      invariant every name, listed in positions {
        is_rising(listed, if _rest.has(name) { at } else { at + 1 })
          and has_holder(listed, name, searches)
      }

      invariant every done in 0..at {
        every name, _ in searches[done].findings.by_ingredient { is_listed(positions, name, done) }
      }

      invariant every name, _ in search.findings.by_ingredient {
        _rest.has(name) or is_listed(positions, name, at)
      }

      positions.get_or_insert(ingredient, []).push(at)
    }
  }

  positions.map((ingredient, listed) => IngredientOutlook.of(ingredient, listed, searches))
}

// Leaves out the positions of the searches that have ruled the ingredient out.
fn IngredientOutlook.of(
  ingredient: Str,
  positions: [Size],
  searches: [RecipeSearch],
) -> IngredientOutlook {
  proved require is_rising(positions, searches.size)

  claim result.ingredient == ingredient and result.is_tidy(searches)
  claim every at in positions {
    if searches[at].findings.by_ingredient.has(ingredient) { result.positions.has(at) }
  }

  var outlook = IngredientOutlook { ingredient, positions: [], quantity: 0, penalty: 0, swapped: 0 }
  for done, at in positions {
    invariant every kept in outlook.positions { positions[..done].has(kept) }

    score = searches[at].findings.by_ingredient.get(ingredient)?.score() else continue
    outlook.positions.push(at)
    outlook.quantity = max(outlook.quantity, searches[at].findings.quantity)
    outlook.penalty += score.penalty
    outlook.swapped += score.swapped
  }

  outlook
}

fn IngredientOutlook.purchase(self, searches: [RecipeSearch]) -> Purchase {
  claim result.ingredient == @ingredient and result.quantity == @quantity
  claim result.completes.is_sorted() and is_permutation(result.completes, @names(searches))

  completes = @positions.map(at => searches[at].recipe.name).sorted()
  Purchase { ingredient: @ingredient, quantity: @quantity, completes }
}

fn RecipeSearch.try_buying(edit self, ingredient: Str, substitutions: Substitutions, stock: Stock) {
  proved require @is_sound(substitutions, stock)

  claim @is_sound(substitutions, stock)
  claim @recipe == old @recipe and @findings.quantity == old @findings.quantity

  if @kept is some(solved) {
    @findings.try_buying(ingredient, solved)
  } else {
    @findings.try_buying(ingredient, network.solve(@recipe, substitutions, stock))
  }
}
