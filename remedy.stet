// Finds the ingredients that would each complete one recipe, and how much it would take.

import graph { Graph }
import ./bottleneck { Group, is_in }
import ./network { Solved, can_fill, is_solved, short_units, shortage_source }
import ./score { Score }
import ./transport { Plan, Problem }

// The quantity is the same whichever ingredient is bought. Each has the score that it would give.
pub data Remedies { quantity: Int, scores: Map<Text, Score> }

pub spec fn Remedies.include(self, ingredient: Text, quantity: Int) -> Bool {
  @scores.has(ingredient) and quantity >= @quantity
}

pub fn Remedies.of(solved: Solved) -> Remedies {
  proved require is_solved(solved.problem, solved.plan)
  proved require solved.sources.size == solved.problem.capacities.size

  claim result.quantity >= 0
  claim every ingredient: Text {
    every quantity: Int {
      result.include(ingredient, quantity) == solved.is_completed_by(ingredient, quantity)
    }
  }

  shortages = solved.plan.shipments.filter(shipment => shipment.route.source == shortage_source)
  if shortages.is_empty() { return Remedies { quantity: 0, scores: Map() } }

  // A unit that's bought makes up for at most one that's missing, and once a unit doesn't help, no
  // more of that ingredient will. So if any quantity completes the recipe, this is the least.
  missing = shortages.sum(shipment => shipment.amount)
  short_needs = shortages.map(shipment => shipment.route.need)
  var scores = Map<Text, Score>()
  prove missing == short_units(solved.plan.shipments) and missing > 0
  sources = candidates(solved.problem, solved.plan, short_needs)
  for at, source in sources {
    invariant every name, _ in scores {
      every quantity: Int {
        if quantity >= missing { solved.is_completed_by(name, quantity) }
      }
    }

    invariant every done in sources[..at] {
      every quantity: Int {
        if can_fill(solved.problem, done, quantity) {
          done < solved.sources.size and solved.sources[done] is some(name) and scores.has(name)
        }
      }
    }

    ingredient = solved.sources[source] else panic("going short isn't a candidate")
    score = plan_with_more(solved.problem, solved.plan, source, missing).cost
    if score.shortfall == 0 { scores[ingredient] = score }
  }

  prove every source in 0..solved.sources.size {
    every quantity: Int {
      if can_fill(solved.problem, source, quantity) { quantity >= missing }
    }
  } by {
    bottleneck.less_is_not_enough(solved.problem, solved.plan, source, quantity)
  }

  Remedies { quantity: missing, scores }
}

fn plan_with_more(problem: Problem, plan: Plan, source: Size, missing: Int) -> Plan {
  proved require is_solved(problem, plan) and missing == short_units(plan.shipments)

  claim if result.cost.shortfall == 0 {
    every extra: Int {
      if extra >= missing { can_fill(problem, source, extra) }
    }
  } else {
    every extra: Int { not can_fill(problem, source, extra) }
  }

  var restocked = copy problem
  edit capacity = restocked.capacities[source] else panic("an ingredient has a quantity")
  capacity += missing
  second = restocked.solve_with_more(plan, source, missing)
  proof bottleneck.shortfall_means_short_units(restocked, second.shipments)
  prove every extra: Int {
    if second.cost.shortfall != 0 { not can_fill(problem, source, extra) }
  } by {
    bottleneck.more_is_no_help(problem, plan, restocked, second, source, extra)
  }

  second
}

// Returns the sources that could help every one of the needs that are short. A source can help a
// need by serving it, or by serving another need that then frees what it was using.
fn candidates(problem: Problem, plan: Plan, short_needs: [Size]) -> List<Size> {
  proved require is_solved(problem, plan)
  proved require every need in short_needs {
    any shipment in plan.shipments {
      shipment.route.source == shortage_source and shipment.route.need == need
    }
  }

  claim every source in 0..problem.capacities.size {
    every extra: Int {
      if can_fill(problem, source, extra) { result.has(source) }
    }
  }

  helps = graph_of(problem, plan)
  var sources: List<Size> = List.filled_by(problem.capacities.size, source => source)
  for need in short_needs {
    invariant every source in 0..problem.capacities.size {
      every extra: Int {
        if can_fill(problem, source, extra) { sources.has(source) }
      }
    }

    group = group_around(need, helps, problem)

    // The search isn't proved, and a source that it missed would never be suggested. The check
    // reads every route, so it's only made when a source is about to be dropped.
    if sources.all(source => group.sources[source]) { continue }
    if not (group.needs[need] and group.is_closed(problem, plan.shipments)) {
      panic("the search reaches all that could help a need")
    }

    prove every source in 0..problem.capacities.size {
      every extra: Int {
        if can_fill(problem, source, extra) { is_in(group.sources, source) }
      }
    } by {
      bottleneck.outsiders_are_no_help(group, problem, plan, need, source, extra)
    }

    sources.retain(source => group.sources[source])
    if sources.is_empty() { break }
  }

  sources
}

// The nodes are the sources, and then the needs.
fn graph_of(problem: Problem, plan: Plan) -> Graph {
  first_need = problem.capacities.size
  var edges = List<(Int, Int)>()
  for route in problem.routes {
    if route.source != shortage_source { edges.push((first_need + route.need, route.source)) }
  }

  for shipment in plan.shipments {
    edges.push((shipment.route.source, first_need + shipment.route.need))
  }

  Graph.from_edges(first_need + problem.demands.size, edges)
    else panic("a recipe has fewer than 2^30 routes")
}

fn group_around(need: Size, helps: Graph, problem: Problem) -> Group {
  first_need = problem.capacities.size

  // allow(slow-guard): the list has one item.
  var sources = helps.reached([first_need + need])
  needs = sources.split_off(first_need)
  Group { needs, sources }
}
