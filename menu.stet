// Shares one stock among several recipes, by allocating their needs as if they were a single one.

part proofs/combining

import ./allocation { Allocation, Portion, Shortage }
import ./menu_rules
import ./network { Ties }
import ./recipe { Need, Quantity, Recipe, Substitutions }
import ./rules
import ./score { Part, Score }
import ./stock { Stock }

pub data MenuLine { recipe: Text, batches: Quantity }

pub data MenuPlan {
  lines: List<Allocation>,  // These are in the menu's order.
  total: Score,

  // Each ingredient that's short, once, in order of name.
  shopping_list: List<Shortage>,
}

pub fn MenuPlan.is_complete(self) -> Bool { @total.shortfall == 0 }

// The plan has to be for this stock.
internal fn MenuPlan.take_from(self, edit stock: Stock) {
  claim every name: Text {
    stock.quantity(name) == (old stock).quantity(name) - menu_rules.used(@lines, name)
  }

  for line in @lines {
    spec before = stock
    for done, portion in line.portions {
      invariant every name: Text {
        stock.quantity(name) == before.quantity(name) - rules.used(line.portions[..done], name)
      }

      if portion.supply is some(ingredient) { stock.remove(ingredient, portion.quantity) }
    }
  }
}

// A line whose recipe has been looked up.
pub data Dish { recipe: Recipe, batches: Quantity }

// A menu's multiplied needs, one line after another.
pub type Combined {
  pub readonly recipe: Recipe,
  line_of: List<Size>,  // The line that each need comes from.
  starts: List<Size>,   // The position of each line's first need, and then the number of needs.
}

// Returns none if a quantity wouldn't fit in an Int.
pub fn Combined.of(dishes: [Dish]) -> Combined? {
  claim if result is some(combined) { combined.combines(dishes) }
  claim if result is none {
    any dish in dishes {
      any need in dish.recipe.needs { need.quantity * dish.batches > Int.max_value() }
    }
  }

  var needs = List<Need>(), line_of = List<Size>(), starts: List<Size> = [0]
  for line, dish in dishes {
    invariant has_owners(line_of, starts, needs.size)

    for at, need in dish.recipe.needs {
      invariant lays_out(needs, line_of, starts, dishes[..line]) and starts[line] + at == needs.size
      invariant holds_needs(needs, starts[line], dish.recipe.needs[..at], dish.batches)

      needs.push(Need { ..need, quantity: try need.quantity.checked_mul(dish.batches) })
      line_of.push(line)
    }

    starts.push(needs.size)
  }

  Combined { recipe: Recipe { name: "menu", needs }, line_of, starts }
}

// The recipe has to be within the limit on scores.
pub fn Combined.plan(self, dishes: [Dish], substitutions: Substitutions, stock: Stock) -> MenuPlan {
  proved require @combines(dishes)

  claim menu_rules.is_best(result, dishes, substitutions, stock)
  claim menu_rules.serves_optional(result.lines, dishes, substitutions, stock)
  claim menu_rules.lists_shortages(result)
  claim menu_rules.is_shortest(result.shopping_list, dishes, substitutions, stock)

  whole = network.solve(@recipe, substitutions, stock, @ties()).allocation
  lines = @split(whole.portions, dishes)
  plan = MenuPlan { lines, total: whole.score, shopping_list: shopping_list(whole.portions) }
  proof lines_lack_as_much(self, plan.shopping_list, dishes, substitutions, stock)
  proof best_allocation_is_best_sharing(self, whole, plan, dishes, substitutions, stock)
  proof lines_serve_optional(self, whole.portions, plan.lines, dishes, substitutions, stock)
  plan
}

// The best sharings are all short of as many units in all, and any of them can be turned into any
// other by steps that each move one short unit between two needs. So to favor the earlier lines,
// it's enough to favor the earlier needs. But a single line has to keep the very allocation that
// its recipe gets.
pub fn Combined.ties(self) -> Ties {
  if @line_of.first() == @line_of.last() { :left_open } else { :favor_earlier_needs }
}

fn Combined.split(self, portions: [Portion], dishes: [Dish]) -> List<Allocation> {
  proved require @combines(dishes)

  claim @is_split(portions, result, dishes)

  var lines =
    dishes.map(dish => Allocation { recipe: dish.recipe.name, score: Score {}, portions: [] })

  for done, portion in portions {
    invariant @is_split(portions[..done], lines, dishes)

    spec before = lines
    at = @line_of[portion.need]
    edit line = lines[at]
    line.score = line.score.plus(portion.unit_cost.times(portion.quantity))
    line.portions.push(Portion { ..portion, need: portion.need - @starts[at] })

    // The lines grow by just this portion. Without this step, the proof takes a long search.
    proof one_line_grows(before, lines, at, portion)
  }

  lines
}

fn shopping_list(portions: [Portion]) -> List<Shortage> {
  proved require every portion in portions { portion.quantity > 0 }

  claim menu_rules.is_tidy(result)
  claim rules.units_listed(result) == rules.units_short(portions)
  claim every name: Text {
    rules.short(result, name) == rules.gone_short(portions, name)
  }

  var items = Map<Text, Shortage>()
  for at, portion in portions {
    invariant rules.units_listed(items.values()) == rules.units_short(portions[..at])
    invariant every name, item in items { item.ingredient == name and item.quantity > 0 }
    invariant every name: Text {
      rules.short(items.values(), name) == rules.gone_short(portions[..at], name)
    }

    if not portion.is_short() { continue }
    ingredient = portion.ingredient
    edit item = items.get_or_insert(ingredient, Shortage { ingredient, quantity: 0 })
    item.quantity += portion.quantity
  }

  items.values().sorted_by(item => item.ingredient[..])
}
