// Finds the one ingredient that would complete the most recipes.

part proofs/tally

import ./recipe { Recipe, Substitutions }
import ./remedy { Remedies }
import ./rules
import ./stock { Stock }

// The quantity is on top of what's in stock. It's the least that's enough for whichever one of the
// recipes is made. Their names are in order.
pub data Purchase { ingredient: Text, quantity: Int, completes: List<Text> }

// Collects, for each ingredient, the recipes that buying it would complete.
pub type Tally { options: Map<Text, Option> }

// The sums are of the recipes' scores, if each has just enough to be complete.
type Option { purchase: Purchase, penalty: i128 = 0, swapped: i128 = 0 }

pub fn Tally.new() -> Tally { Tally { options: Map() } }

pub fn Tally.add(edit self, recipe: Str, remedies: Remedies) {
  claim @follows(old self, recipe, remedies)

  for ingredient, score in remedies.scores {
    invariant every name: Text {
      if remedies.scores.has(name) and not _rest.has(name) {
        @extends(old self, name, recipe, remedies.quantity)
      } else {
        @purchase(name) == (old self).purchase(name)
      }
    }

    edit option = @options.get_or_insert_by(ingredient, () => Option {
      purchase: Purchase { ingredient, quantity: 0, completes: [] },
    })

    option.purchase.quantity = max(option.purchase.quantity, remedies.quantity)
    option.purchase.completes.push(recipe)
    option.penalty += score.penalty
    option.swapped += score.swapped
  }
}

pub fn Tally.best(take self) -> Purchase? {
  claim (old self).suggests(result)

  options = @options.values()
  best = try options.min_by(
    option => (
      -option.purchase.completes.size,
      option.purchase.quantity,
      option.penalty,
      option.swapped,
      option.purchase.ingredient[..],
    )
  )

  Purchase { ..best.purchase, completes: best.purchase.completes.sorted() }
}

spec fn Tally.purchase(self, ingredient: Text) -> Purchase? { @options.get(ingredient)?.purchase }

spec fn Tally.extends(self, before: Tally, ingredient: Text, recipe: Text, quantity: Int) -> Bool {
  now = @purchase(ingredient) else return false
  if before.purchase(ingredient) is some(earlier) {
    now.ingredient == earlier.ingredient
      and now.quantity == max(earlier.quantity, quantity)
      and now.completes == earlier.completes + [recipe]
  } else {
    now.ingredient == ingredient and now.quantity == max(0, quantity) and now.completes == [recipe]
  }
}

// The recipe was added under each of its remedies, and nothing else changed.
pub spec fn Tally.follows(self, before: Tally, recipe: Text, remedies: Remedies) -> Bool {
  every name: Text {
    if remedies.scores.has(name) {
      @extends(before, name, recipe, remedies.quantity)
    } else {
      @purchase(name) == before.purchase(name)
    }
  }
}

// It's one of the tally's purchases with its names sorted, and none of the others is better.
pub spec fn Tally.suggests(self, best: Purchase?) -> Bool {
  (every name: Text {
    if @purchase(name) is some(other) {
      rules.is_no_better(other.completes.size, other.quantity, best)
    }
  })
    and if best is some(buy) {
      buy.completes.is_sorted() and any name: Text {
        @purchase(name) is some(chosen)
          and buy.ingredient == chosen.ingredient
          and buy.quantity == chosen.quantity
          and is_permutation(buy.completes, chosen.completes)
      }
    }
}
