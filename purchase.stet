// Finds the one ingredient that would complete the most recipes.
//
// Trying an ingredient means solving a recipe again, and there may be thousands to try. So each is
// given the benefit of the doubt, and only the one that then looks best is tried. If it still looks
// best afterward, it is.

part proofs/options

import ./network { Solved }
import ./recipe { Recipe, Substitutions }
import ./remedy { Remedies }
import ./rules
import ./stock { Stock }

// The quantity is on top of what's in stock. It's the least that's enough for whichever one of the
// recipes is made. Their names are in order.
pub data Purchase { ingredient: Text, quantity: Int, completes: List<Text> }

// A recipe, and what's known so far of the purchases that would complete it.
pub type Lead {
  pub readonly recipe: read Recipe,
  remedies: Remedies,

  // This is only kept if it was slow to find, since a whole catalog's would take a lot of memory.
  solved: Frozen<Solved>?,
}

pub fn Lead.new(recipe: Recipe, solved: Solved) -> Lead {
  from recipe
  proved require network.is_solved(solved.problem, solved.plan)
  proved require solved.sources.size == solved.problem.capacities.size

  claim result.recipe == recipe
  claim every substitutions: Substitutions {
    every stock: Stock {
      if solved.describes(recipe, substitutions, stock) { result.is_sound(substitutions, stock) }
    }
  }

  var lead = Lead { recipe, remedies: Remedies.of(solved), solved: none }
  first = lead.remedies.scores.entry_list().min_by(it => it.value) else return lead

  // This one is the likeliest to be wanted, and trying it now saves solving the recipe again.
  lead.remedies.try_buying(first.key, solved)
  if solved.plan.solution.effort > 8 * solved.problem.routes.size {
    lead.solved = Frozen.of(solved)
  }

  lead
}

// All that it holds is true of its recipe.
pub spec fn Lead.is_sound(self, substitutions: Substitutions, stock: Stock) -> Bool {
  @remedies.quantity >= 0
    and (if @solved is some(kept) { kept.describes(@recipe, substitutions, stock) })
    and every ingredient: Text {
      every quantity: Int {
        @remedies.agree(
          ingredient,
          quantity,
          rules.is_completed_by(@recipe, substitutions, stock, ingredient, quantity),
        )
      }
    }
}

// The best that buying an ingredient could turn out to be.
data Option {
  ingredient: Text,
  leads: List<Size>,  // The positions of those that it might complete.
  quantity: Int,

  // The sums are of the recipes' scores, if each has just enough to be complete.
  penalty: i128,
  swapped: i128,
}

// There has to be a lead for each of the recipes that a purchase could complete.
pub fn best(
  take leads: List<Lead>,
  recipes: ProofOnly<[Recipe]>,
  substitutions: Substitutions,
  stock: Stock,
) -> Purchase? {
  proved require is_shortlist(leads, recipes, substitutions, stock)
  proved require every lead in leads { lead.is_sound(substitutions, stock) }

  claim if result is some(buy) { rules.keeps_its_word(buy, recipes, substitutions, stock) }
  claim rules.is_unbeaten(result, recipes, substitutions, stock)

  spec first = leads
  var options = Heap.of(options_for(leads), is_better)
  while not options.is_empty() {
    invariant is_heap(options.items(), is_better)
    invariant cover_all(options.items(), first, substitutions, stock)

    // An option that was made before a trial is still a bound after it, since this holds.
    invariant follow_from(leads, first, substitutions, stock)

    spec all = options.items()
    hoped = options.pop(is_better) else panic("it isn't empty")

    // Trials only make options look worse, so one needn't be updated until it comes to the top.
    option = Option.of(hoped.ingredient, hoped.leads, leads)
    proof updating_still_covers(hoped, option, leads, first, substitutions, stock)
    if option == hoped {
      untried = option.leads.filter(at => not leads[at].remedies.confirmed.has(option.ingredient))
      if untried.is_empty() {
        buy = option.purchase(leads)
        proof confirmed_keeps_its_word(buy, option, leads, first, recipes, substitutions, stock)
        proof best_option_is_unbeaten(buy, all, first, recipes, substitutions, stock)
        return buy
      }

      for at in untried {
        leads[at].try_buying(option.ingredient, substitutions, stock)
      }
    }

    if not option.leads.is_empty() { options.push(option, is_better) }
  }

  none
}

fn is_better(a: Option, b: Option) -> Bool {
  (-a.leads.size, a.quantity, a.penalty, a.swapped, a.ingredient[..])
    < (-b.leads.size, b.quantity, b.penalty, b.swapped, b.ingredient[..])
}

fn options_for(leads: [Lead]) -> List<Option> {
  claim every option in result {
    option.leads.size > 0
      and option.is_tidy(leads)
      and lists_all(option.leads, option.ingredient, leads)
  }

  claim every lead in leads {
    every ingredient, _ in lead.remedies.scores {
      any option in result { option.ingredient == ingredient }
    }
  }

  var positions = Map<Text, List<Size>>()
  for at, lead in leads {
    invariant every name, listed in positions {
      is_rising(listed, at) and has_holder(listed, name, leads)
    }

    invariant every done in 0..at {
      every name, _ in leads[done].remedies.scores { is_listed(positions, name, done) }
    }

    for ingredient, _ in lead.remedies.scores {
      invariant every name, listed in positions {
        is_rising(listed, if _rest.has(name) { at } else { at + 1 })
          and has_holder(listed, name, leads)
      }

      invariant every done in 0..at {
        every name, _ in leads[done].remedies.scores { is_listed(positions, name, done) }
      }

      invariant every name, _ in lead.remedies.scores {
        _rest.has(name) or is_listed(positions, name, at)
      }

      positions.get_or_insert(ingredient, []).push(at)
    }
  }

  positions.map((ingredient, listed) => Option.of(ingredient, listed, leads))
}

// Leaves out the leads that have ruled the ingredient out.
fn Option.of(ingredient: Str, positions: [Size], leads: [Lead]) -> Option {
  proved require is_rising(positions, leads.size)

  claim result.ingredient == ingredient and result.is_tidy(leads)
  claim every at in positions {
    if leads[at].remedies.scores.has(ingredient) { result.leads.has(at) }
  }

  var option = Option { ingredient, leads: [], quantity: 0, penalty: 0, swapped: 0 }
  for done, at in positions {
    invariant every kept in option.leads { positions[..done].has(kept) }

    score = leads[at].remedies.scores.get(ingredient) else continue
    option.leads.push(at)
    option.quantity = max(option.quantity, leads[at].remedies.quantity)
    option.penalty += score.penalty
    option.swapped += score.swapped
  }

  option
}

fn Option.purchase(self, leads: [Lead]) -> Purchase {
  claim result.ingredient == @ingredient and result.quantity == @quantity
  claim result.completes.is_sorted() and is_permutation(result.completes, @names(leads))

  completes = @leads.map(at => leads[at].recipe.name).sorted()
  Purchase { ingredient: @ingredient, quantity: @quantity, completes }
}

fn Lead.try_buying(edit self, ingredient: Str, substitutions: Substitutions, stock: Stock) {
  proved require @is_sound(substitutions, stock)

  claim @is_sound(substitutions, stock)
  claim @recipe == old @recipe and @remedies.quantity == old @remedies.quantity

  if @solved is some(kept) {
    @remedies.try_buying(ingredient, kept)
  } else {
    @remedies.try_buying(ingredient, network.solve(@recipe, substitutions, stock))
  }
}
