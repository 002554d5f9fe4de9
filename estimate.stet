// Estimates the scores of purchases that haven't been tried. An estimate is never too high.
//
// Say that some units are taken away from a cheapest plan, and have to be bought at another source.
// They can't reach their needs more cheaply than by the cheapest paths that are open now. They may
// cost more, since those paths may not have room for them all.

part of solver

// A score that may be far out of range, since it supposes that every path has room. Its parts may
// be negative too.
data Estimate { shortfall: i128, penalty: i128, swapped: i128 }

// For each source, returns the best score that a plan with nothing short could have, if that source
// had `units` more and `giver` had as many fewer. The giver is either where needs go short, or the
// source of a purchase that has made up for them.
pub fn least_scores(problem: Problem, plan: Plan, giver: Size, units: Int) -> List<Score> {
  var solver = Solver.new(problem)
  solver.amounts = plan.solution.amounts
  solver.prices = plan.solution.certificate.prices

  // With nothing to spare, a search doesn't end until it has reached all that it can.
  solver.spare.fill(0)
  taken = solver.take_back(giver, units)

  var now = Estimate { shortfall: 0, penalty: 0, swapped: 0 }
  now.add(plan.cost, 1)
  var estimates = List.filled(problem.capacities.size, now), done = 0
  while done < taken.size {
    // A search for each need gives closer estimates, but isn't worth more than a few passes. After
    // that, one search does for the rest.
    batch = if solver.effort < budgets.passes_to_estimate * problem.routes.size {
      taken[done..=done]
    } else {
      taken[done..]
    }

    solver.begin_search()
    for lost in batch {
      solver.queue_routes(lost.route.need, lost.route.cost.times(-1), none)
    }

    solver.follow_queue()

    amount = batch.sum(lost => lost.amount)
    for step in solver.steps {
      estimates[problem.routes[step.route].source].add(step.path_cost, amount)
    }

    done += batch.size
  }

  estimates.map(estimate => estimate.least_score())
}

// Takes units off the routes from a source, and returns what each has lost.
fn Solver.take_back(edit self, source: Size, units: Int) -> List<Shipment> {
  var taken = List<Shipment>(), left = units
  for route in @routes_from_source[source] {
    amount = min(left, @amounts[route])
    if amount > 0 { taken.push(Shipment { route: @routes[route], amount }) }
    @amounts[route] -= amount
    left -= amount
  }

  // Nothing more will be shipped, so the searches needn't look at the empty routes again.
  for edit routes in @routes_from_source { routes.retain(route => @amounts[route] > 0) }
  taken
}

fn Estimate.add(edit self, cost: Score, units: Int) {
  @shortfall += i128(cost.shortfall) * units
  @penalty += i128(cost.penalty) * units
  @swapped += i128(cost.swapped) * units
}

// No score that's at least the estimate, and has no shortfall, is below this one.
//
// When short needs share a search, all of their units are priced by its cheapest path, which starts
// at the heaviest need. That can take off more shortfall than there was, and leave it negative. The
// penalty is then as if every unit went to that need, and may be above the true one. But scores
// compare by shortfall first, so such an estimate is below every real score, and says nothing about
// the penalty. Passing its penalty on would make the best purchase look worse than it is.
fn Estimate.least_score(self) -> Score {
  if @shortfall < 0 or @penalty < 0 { return Score {} }

  most = i128(Int.max_value())
  Score { penalty: Int(min(@penalty, most)), swapped: Int(@swapped.clamp(0, most)) }
}
