// Finds the ingredients that would each complete one recipe, and how much it would take.

import graph { Graph }
import ./bottleneck { Group }
import ./network { Solved, shortage_source }
import ./score { Score }
import ./transport { Plan, Problem }

// The quantity is the same whichever ingredient is bought. Each has the score that it would give.
pub data Remedies { quantity: Int, scores: Map<Text, Score> }

pub fn Remedies.of(solved: Solved) -> Remedies {
  shortages = solved.plan.shipments.filter(shipment => shipment.route.source == shortage_source)
  if shortages.is_empty() { return Remedies { quantity: 0, scores: Map() } }

  // A unit that's bought makes up for at most one that's missing, and once a unit doesn't help, no
  // more of that ingredient will. So if any quantity completes the recipe, this is the least.
  missing = shortages.sum(shipment => shipment.amount)
  short_needs = shortages.map(shipment => shipment.route.need)
  var scores = Map<Text, Score>()
  for source in candidates(solved.problem, solved.plan, short_needs) {
    ingredient = solved.sources[source] else panic("going short isn't a candidate")
    score = cost_with_more(solved.problem, source, missing)
    if score.shortfall == 0 { scores[ingredient] = score }
  }

  Remedies { quantity: missing, scores }
}

fn cost_with_more(problem: Problem, source: Size, missing: Int) -> Score {
  var restocked = copy problem
  edit capacity = restocked.capacities[source] else panic("an ingredient has a quantity")
  capacity += missing
  restocked.solve().cost
}

// Returns the sources that could help every one of the needs that are short. A source can help a
// need by serving it, or by serving another need that then frees what it was using.
fn candidates(problem: Problem, plan: Plan, short_needs: [Size]) -> List<Size> {
  helps = graph_of(problem, plan)
  var sources: List<Size> = List.filled_by(problem.capacities.size, source => source)
  for need in short_needs {
    group = group_around(need, helps, problem, plan)
    sources.retain(source => group.sources[source])
    if sources.is_empty() { break }
  }

  sources
}

// The nodes are the sources, and then the needs.
fn graph_of(problem: Problem, plan: Plan) -> Graph {
  first_need = problem.capacities.size
  var edges = List<(Int, Int)>()
  for route in problem.routes {
    if route.source != shortage_source { edges.push((first_need + route.need, route.source)) }
  }

  for shipment in plan.shipments {
    edges.push((shipment.route.source, first_need + shipment.route.need))
  }

  Graph.from_edges(first_need + problem.demands.size, edges)
    else panic("a recipe has fewer than 2^30 routes")
}

fn group_around(need: Size, helps: Graph, problem: Problem, plan: Plan) -> Group {
  first_need = problem.capacities.size

  // allow(slow-guard): the list has one item.
  var sources = helps.reached([first_need + need])
  needs = sources.split_off(first_need)
  group = Group { needs, sources }

  // The search isn't proved, and a source that it missed would never be suggested.
  if not (group.needs[need] and group.is_closed(problem, plan.shipments)) {
    panic("the search reaches all that could help a need")
  }

  group
}
