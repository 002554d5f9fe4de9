// Finds the one ingredient that would complete the most recipes.
//
// Trying an ingredient means solving a recipe again, and there may be thousands to try. So each is
// given the benefit of the doubt, and only the one that then looks best is tried. If it still looks
// best afterward, it is.

import ./network { Solved }
import ./recipe { Recipe, Substitutions }
import ./remedy { Remedies }
import ./rules
import ./stock { Stock }

// The quantity is on top of what's in stock. It's the least that's enough for whichever one of the
// recipes is made. Their names are in order.
pub data Purchase { ingredient: Text, quantity: Int, completes: List<Text> }

// A recipe, and what's known so far of the purchases that would complete it.
pub type Lead {
  pub readonly recipe: read Recipe,
  remedies: Remedies,

  // This is only kept if it was slow to find, since a whole catalog's would take a lot of memory.
  solved: Frozen<Solved>?,
}

pub fn Lead.new(recipe: Recipe, solved: Solved) -> Lead {
  from recipe

  var lead = Lead { recipe, remedies: Remedies.of(solved), solved: none }
  first = lead.remedies.scores.entry_list().min_by(it => it.value) else return lead

  // This one is the likeliest to be wanted, and trying it now saves solving the recipe again.
  lead.remedies.try_buying(first.key, solved)
  if solved.plan.solution.effort > 8 * solved.problem.routes.size {
    lead.solved = Frozen.of(solved)
  }

  lead
}

pub spec fn Lead.is_sound(self, substitutions: Substitutions, stock: Stock) -> Bool {
  @remedies.quantity >= 0 and every ingredient: Text {
    every quantity: Int {
      @remedies.agree(
        ingredient,
        quantity,
        rules.is_completed_by(@recipe, substitutions, stock, ingredient, quantity),
      )
    }
  }
}

// The best that buying an ingredient could turn out to be.
data Option {
  ingredient: Text,
  leads: List<Size>,  // The positions of those that it might complete.
  quantity: Int,

  // The sums are of the recipes' scores, if each has just enough to be complete.
  penalty: i128,
  swapped: i128,
}

pub fn best(take leads: List<Lead>, substitutions: Substitutions, stock: Stock) -> Purchase? {
  var options = Heap.of(options_for(leads), is_better)
  while options.pop(is_better) is some(hoped) {
    // Trials only make options look worse, so one needn't be updated until it comes to the top.
    option = Option.of(hoped.ingredient, hoped.leads, leads)
    if option == hoped {
      untried = option.leads.filter(at => not leads[at].remedies.confirmed.has(option.ingredient))
      if untried.is_empty() { return option.purchase(leads) }
      for at in untried {
        leads[at].try_buying(option.ingredient, substitutions, stock)
      }
    }

    if not option.leads.is_empty() { options.push(option, is_better) }
  }

  none
}

fn is_better(a: Option, b: Option) -> Bool {
  (-a.leads.size, a.quantity, a.penalty, a.swapped, a.ingredient[..])
    < (-b.leads.size, b.quantity, b.penalty, b.swapped, b.ingredient[..])
}

fn options_for(leads: [Lead]) -> List<Option> {
  var positions = Map<Text, List<Size>>()
  for at, lead in leads {
    for ingredient, _ in lead.remedies.scores { positions.get_or_insert(ingredient, []).push(at) }
  }

  positions.map((ingredient, listed) => Option.of(ingredient, listed, leads))
}

// Leaves out the leads that have ruled the ingredient out.
fn Option.of(ingredient: Str, positions: [Size], leads: [Lead]) -> Option {
  var option = Option { ingredient, leads: [], quantity: 0, penalty: 0, swapped: 0 }
  for at in positions {
    score = leads[at].remedies.scores.get(ingredient) else continue
    option.leads.push(at)
    option.quantity = max(option.quantity, leads[at].remedies.quantity)
    option.penalty += score.penalty
    option.swapped += score.swapped
  }

  option
}

fn Option.purchase(self, leads: [Lead]) -> Purchase {
  completes = @leads.map(at => leads[at].recipe.name).sorted()
  Purchase { ingredient: @ingredient, quantity: @quantity, completes }
}

fn Lead.try_buying(edit self, ingredient: Str, substitutions: Substitutions, stock: Stock) {
  if @solved is some(kept) {
    @remedies.try_buying(ingredient, kept)
  } else {
    @remedies.try_buying(ingredient, network.solve(@recipe, substitutions, stock))
  }
}
