// Narrows down the ingredients that would each complete one recipe, and how much it would take.

import graph { Graph }
import ./bottleneck { Group, is_in }
import ./network { Solved, can_fill, is_solved, short_units }
import ./score { Score }
import ./solver
import ./transport { Plan, Problem, Shipment, shortage_source }

// What's known so far of the purchases that would complete one recipe.
pub data Findings {
  quantity: Int,                      // This is the same whichever ingredient is bought.
  by_ingredient: Map<Text, Finding>,  // An ingredient that isn't here has been ruled out.
}

// What buying an ingredient would do for the recipe. If it's only estimated, it may not complete
// the recipe, and can't give a better score than this. If it's confirmed, it has been tried, and
// completes the recipe with just this score.
pub type Finding = estimated(Score) | confirmed(Score)

pub fn Finding.score(self) -> Score {
  match self {
    :estimated(score) | :confirmed(score) => score
  }
}

pub fn Findings.is_confirmed(self, ingredient: Str) -> Bool {
  @by_ingredient.get(ingredient) is some(:confirmed(_))
}

// The ingredient with the best score so far, or none if they've all been ruled out.
pub fn Findings.likeliest(self) -> Text? {
  scores = @by_ingredient.map((_, finding) => finding.score())
  @by_ingredient.key_at(try scores.find_min_by(score => score))
}

pub fn Findings.untried_count(self) -> Int {
  @by_ingredient.count((_, finding) => finding is :estimated(_))
}

// A purchase that would complete the recipe isn't ruled out, and one that wouldn't isn't confirmed.
pub spec fn Findings.is_right_about_purchase(
  self,
  ingredient: Text,
  quantity: Int,
  would_complete: Bool,
) -> Bool {
  if would_complete {
    @by_ingredient.has(ingredient) and quantity >= @quantity
  } else {
    not (@by_ingredient.get(ingredient) is some(:confirmed(_)) and quantity >= @quantity)
  }
}

pub spec fn Findings.is_right_about_every_purchase(self, solved: Solved) -> Bool {
  @quantity >= 0 and every ingredient: Text {
    every quantity: Int {
      @is_right_about_purchase(ingredient, quantity, solved.is_completed_by(ingredient, quantity))
    }
  }
}

pub fn Findings.of(solved: Solved) -> Findings {
  proved require solved.is_well_formed()

  claim result.is_right_about_every_purchase(solved)

  shortages = shortages_in(solved.plan)
  if shortages.is_empty() { return Findings { quantity: 0, by_ingredient: Map() } }

  // A unit that's bought makes up for at most one that's missing, and once a unit doesn't help, no
  // more of that ingredient will. So if any quantity completes the recipe, this is the least.
  missing = shortages.sum(shipment => shipment.amount)
  prove missing == short_units(solved.plan.shipments) and missing > 0
  prove every source in 0..solved.sources.size {
    every quantity: Int {
      if can_fill(solved.problem, source, quantity) { quantity >= missing }
    }
  } by {
    bottleneck.less_is_not_enough(solved.problem, solved.plan, source, quantity)
  }

  sources = candidates(solved.problem, solved.plan, shortages)
  by_ingredient =
    Map.of(sources, source => (ingredient_of(solved, source), Finding.estimated(Score {})))

  var findings = Findings { quantity: missing, by_ingredient }
  findings.estimate(solved, solved.plan, shortage_source)
  findings
}

// Confirms an ingredient, or rules it out along with any others that fall short in the same way.
pub fn Findings.try_buying(edit self, ingredient: Str, solved: Solved) {
  proved require solved.is_well_formed() and @is_right_about_every_purchase(solved)

  claim @is_right_about_every_purchase(solved) and @quantity == old @quantity

  if shortages_in(solved.plan).is_empty() { panic("a complete recipe has nothing to try") }
  source = solved.sources.find(ingredient) else panic("the recipe could use the ingredient")
  (restocked, plan) = with_more(solved.problem, solved.plan, source, @quantity)
  if plan.cost.shortfall == 0 {
    was_too_low = @by_ingredient.get(ingredient)?.score() != plan.cost
    @by_ingredient[ingredient] = :confirmed(plan.cost)
    if was_too_low { @estimate(solved, plan, source) }
    return
  }

  // Whatever would complete the recipe would also complete it after this purchase. One need that's
  // still short is enough to rule this one out, and each more would take another pass.
  others = candidates(restocked, plan, shortages_in(plan).first_items(1))
  helpful = Set.of(others.map(other => ingredient_of(solved, other)))
  @by_ingredient.retain((name, _) => helpful.has(name))
  if @by_ingredient.has(ingredient) {
    panic("if all that's missing isn't enough, no more would help")
  }
}

// Raises the estimates to what a plan shows that they must be. That plan has the missing units from
// `giver`.
fn Findings.estimate(edit self, solved: Solved, plan: Plan, giver: Size) {
  claim @quantity == old @quantity
  claim every name: Text {
    @by_ingredient.has(name) == (old @by_ingredient).has(name)
      and @is_confirmed(name) == (old self).is_confirmed(name)
  }

  // It's as quick to try the last one.
  if @untried_count() <= 1 { return }

  for source, least in solver.least_scores(solved.problem, plan, giver, @quantity) {
    if solved.sources[source] is some(name)
        and edit @by_ingredient.get(name) is some(:estimated(score)) {
      if score < least { score = least }
    }
  }
}

fn shortages_in(plan: Plan) -> List<Shipment> {
  plan.shipments.filter(shipment => shipment.route.goes_short())
}

fn ingredient_of(solved: Solved, source: Size) -> Text {
  solved.sources[source] else panic("going short isn't a candidate")
}

// Returns the problem with more of one source, and its plan.
fn with_more(problem: Problem, plan: Plan, source: Size, missing: Int) -> (Problem, Plan) {
  proved require is_solved(problem, plan) and missing >= 0

  claim is_solved(result.0, result.1) and result.0.capacities.size == problem.capacities.size
  claim if result.1.cost.shortfall == 0 {
    every extra: Int {
      if extra >= missing { can_fill(problem, source, extra) }
    }
  }

  claim every other in 0..problem.capacities.size {
    every extra: Int {
      if can_fill(problem, other, extra) { can_fill(result.0, other, extra) }
    }
  }

  var restocked = copy problem
  edit capacity = restocked.capacities[source] else panic("an ingredient has a quantity")
  capacity += missing
  second = restocked.solve_with_more(plan, source, missing)
  proof bottleneck.shortfall_means_short_units(restocked, second.shipments)
  (restocked, second)
}

// Returns the sources that could help every one of these needs that are short. A source can help a
// need by serving it, or by serving another need that then frees what it was using.
fn candidates(problem: Problem, plan: Plan, shortages: [Shipment]) -> List<Size> {
  proved require is_solved(problem, plan)
  proved require every shortage in shortages {
    plan.shipments.has(shortage) and shortage.route.goes_short()
  }

  claim every source in 0..problem.capacities.size {
    every extra: Int {
      if can_fill(problem, source, extra) { result.has(source) }
    }
  }

  helps = graph_of(problem, plan)
  var sources: List<Size> = List.filled_by(problem.capacities.size, source => source)
  for shortage in shortages {
    invariant every source in 0..problem.capacities.size {
      every extra: Int {
        if can_fill(problem, source, extra) { sources.has(source) }
      }
    }

    need = shortage.route.need
    group = group_around(need, helps, problem)

    // The search isn't proved, and a source that it missed would never be suggested. The check
    // reads every route, so it's only made when a source is about to be dropped.
    if sources.all(source => group.sources[source]) { continue }
    if not (group.needs[need] and group.is_closed(problem, plan.shipments)) {
      panic("the search reaches all that could help a need")
    }

    prove every source in 0..problem.capacities.size {
      every extra: Int {
        if can_fill(problem, source, extra) { is_in(group.sources, source) }
      }
    } by {
      bottleneck.outsiders_are_no_help(group, problem, plan, need, source, extra)
    }

    sources.retain(source => group.sources[source])
    if sources.is_empty() { break }
  }

  sources
}

// The nodes are the sources, and then the needs.
fn graph_of(problem: Problem, plan: Plan) -> Graph {
  first_need = problem.capacities.size
  var edges = List<(Int, Int)>()
  for route in problem.routes {
    if not route.goes_short() { edges.push((first_need + route.need, route.source)) }
  }

  for shipment in plan.shipments {
    edges.push((shipment.route.source, first_need + shipment.route.need))
  }

  Graph.from_edges(first_need + problem.demands.size, edges)
    else panic("a recipe has fewer than 2^30 routes")
}

fn group_around(need: Size, helps: Graph, problem: Problem) -> Group {
  first_need = problem.capacities.size

  // allow(slow-guard): the list has one item.
  var sources = helps.reached([first_need + need])
  needs = sources.split_off(first_need)
  Group { needs, sources }
}
