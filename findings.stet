// Narrows down the ingredients that would each complete one recipe, and how much it would take.

import graph { Graph }
import ./bottleneck { Group, is_in }
import ./network { Solved, can_fill, is_solved, short_units, shortage_source }
import ./score { Score }
import ./solver
import ./transport { Plan, Problem, Shipment }

// What's known so far of the purchases that would complete one recipe.
pub data Findings {
  quantity: Int,  // This is the same whichever ingredient is bought.

  // Each ingredient that hasn't been ruled out, with the best score that it could give.
  scores: Map<Text, Score>,

  // These have been tried, and do complete the recipe, with just that score.
  confirmed: Set<Text> = Set(),
}

// A purchase that would complete the recipe isn't ruled out, and one that wouldn't isn't confirmed.
pub spec fn Findings.is_right_about_purchase(
  self,
  ingredient: Text,
  quantity: Int,
  would_complete: Bool,
) -> Bool {
  if would_complete {
    @scores.has(ingredient) and quantity >= @quantity
  } else {
    not (@confirmed.has(ingredient) and quantity >= @quantity)
  }
}

pub spec fn Findings.is_right_about_every_purchase(self, solved: Solved) -> Bool {
  @quantity >= 0 and every ingredient: Text {
    every quantity: Int {
      @is_right_about_purchase(ingredient, quantity, solved.is_completed_by(ingredient, quantity))
    }
  }
}

pub fn Findings.of(solved: Solved) -> Findings {
  proved require is_solved(solved.problem, solved.plan)
  proved require solved.sources.size == solved.problem.capacities.size

  claim result.is_right_about_every_purchase(solved)

  shortages = shortages_in(solved.plan)
  if shortages.is_empty() { return Findings { quantity: 0, scores: Map() } }

  // A unit that's bought makes up for at most one that's missing, and once a unit doesn't help, no
  // more of that ingredient will. So if any quantity completes the recipe, this is the least.
  missing = shortages.sum(shipment => shipment.amount)
  prove missing == short_units(solved.plan.shipments) and missing > 0
  prove every source in 0..solved.sources.size {
    every quantity: Int {
      if can_fill(solved.problem, source, quantity) { quantity >= missing }
    }
  } by {
    bottleneck.less_is_not_enough(solved.problem, solved.plan, source, quantity)
  }

  sources = candidates(solved.problem, solved.plan, shortages)
  scores = Map.of(sources, source => (ingredient_of(solved, source), Score {}))
  var findings = Findings { quantity: missing, scores }
  findings.estimate(solved, solved.plan, shortage_source)
  findings
}

// Confirms an ingredient, or rules it out along with any others that fall short in the same way.
pub fn Findings.try_buying(edit self, ingredient: Str, solved: Solved) {
  proved require is_solved(solved.problem, solved.plan) and @is_right_about_every_purchase(solved)
  proved require solved.sources.size == solved.problem.capacities.size

  claim @is_right_about_every_purchase(solved) and @quantity == old @quantity

  if shortages_in(solved.plan).is_empty() { panic("a complete recipe has nothing to try") }
  source = solved.sources.find(ingredient) else panic("the recipe could use the ingredient")
  (restocked, plan) = with_more(solved.problem, solved.plan, source, @quantity)
  if plan.cost.shortfall == 0 {
    was_too_low = @scores.get(ingredient) != plan.cost
    @scores[ingredient] = plan.cost
    @confirmed.add(ingredient)
    if was_too_low { @estimate(solved, plan, source) }
    return
  }

  // Whatever would complete the recipe would also complete it after this purchase. One need that's
  // still short is enough to rule this one out, and each more would take another pass.
  others = candidates(restocked, plan, shortages_in(plan).first_items(1))
  helpful = Set.of(others.map(other => ingredient_of(solved, other)))
  @scores.retain((name, _) => helpful.has(name))
  if @scores.has(ingredient) {
    panic("if all that's missing isn't enough, no more would help")
  }
}

// Raises the scores to what a plan shows that they must be. It has the missing units from `giver`.
fn Findings.estimate(edit self, solved: Solved, plan: Plan, giver: Size) {
  claim @quantity == old @quantity and identical(@confirmed, old @confirmed)
  claim every name: Text { @scores.has(name) == (old @scores).has(name) }

  // It's as quick to try the last one.
  if @scores.size <= @confirmed.size + 1 { return }

  for source, least in solver.least_scores(solved.problem, plan, giver, @quantity) {
    if solved.sources[source] is some(name) and edit @scores.get(name) is some(score) {
      if score < least { score = least }
    }
  }
}

fn shortages_in(plan: Plan) -> List<Shipment> {
  plan.shipments.filter(shipment => shipment.route.source == shortage_source)
}

fn ingredient_of(solved: Solved, source: Size) -> Text {
  solved.sources[source] else panic("going short isn't a candidate")
}

// Returns the problem with more of one source, and its plan.
fn with_more(problem: Problem, plan: Plan, source: Size, missing: Int) -> (Problem, Plan) {
  proved require is_solved(problem, plan) and missing >= 0

  claim is_solved(result.0, result.1) and result.0.capacities.size == problem.capacities.size
  claim if result.1.cost.shortfall == 0 {
    every extra: Int {
      if extra >= missing { can_fill(problem, source, extra) }
    }
  }

  claim every other in 0..problem.capacities.size {
    every extra: Int {
      if can_fill(problem, other, extra) { can_fill(result.0, other, extra) }
    }
  }

  var restocked = copy problem
  edit capacity = restocked.capacities[source] else panic("an ingredient has a quantity")
  capacity += missing
  second = restocked.solve_with_more(plan, source, missing)
  proof bottleneck.shortfall_means_short_units(restocked, second.shipments)
  (restocked, second)
}

// Returns the sources that could help every one of these needs that are short. A source can help a
// need by serving it, or by serving another need that then frees what it was using.
fn candidates(problem: Problem, plan: Plan, shortages: [Shipment]) -> List<Size> {
  proved require is_solved(problem, plan)
  proved require every shortage in shortages {
    plan.shipments.has(shortage) and shortage.route.source == shortage_source
  }

  claim every source in 0..problem.capacities.size {
    every extra: Int {
      if can_fill(problem, source, extra) { result.has(source) }
    }
  }

  helps = graph_of(problem, plan)
  var sources: List<Size> = List.filled_by(problem.capacities.size, source => source)
  for shortage in shortages {
    invariant every source in 0..problem.capacities.size {
      every extra: Int {
        if can_fill(problem, source, extra) { sources.has(source) }
      }
    }

    need = shortage.route.need
    group = group_around(need, helps, problem)

    // The search isn't proved, and a source that it missed would never be suggested. The check
    // reads every route, so it's only made when a source is about to be dropped.
    if sources.all(source => group.sources[source]) { continue }
    if not (group.needs[need] and group.is_closed(problem, plan.shipments)) {
      panic("the search reaches all that could help a need")
    }

    prove every source in 0..problem.capacities.size {
      every extra: Int {
        if can_fill(problem, source, extra) { is_in(group.sources, source) }
      }
    } by {
      bottleneck.outsiders_are_no_help(group, problem, plan, need, source, extra)
    }

    sources.retain(source => group.sources[source])
    if sources.is_empty() { break }
  }

  sources
}

// The nodes are the sources, and then the needs.
fn graph_of(problem: Problem, plan: Plan) -> Graph {
  first_need = problem.capacities.size
  var edges = List<(Int, Int)>()
  for route in problem.routes {
    if route.source != shortage_source { edges.push((first_need + route.need, route.source)) }
  }

  for shipment in plan.shipments {
    edges.push((shipment.route.source, first_need + shipment.route.need))
  }

  Graph.from_edges(first_need + problem.demands.size, edges)
    else panic("a recipe has fewer than 2^30 routes")
}

fn group_around(need: Size, helps: Graph, problem: Problem) -> Group {
  first_need = problem.capacities.size

  // allow(slow-guard): the list has one item.
  var sources = helps.reached([first_need + need])
  needs = sources.split_off(first_need)
  Group { needs, sources }
}
