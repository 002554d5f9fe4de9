// Decides who goes short, when several solutions are as cheap as each other. It's first come,
// first served.
//
// The cheapest solutions are the ones that the same certificate confirms. Any of them can be turned
// into any other by steps that each pass a unit from one pool to another, along routes at the best
// rate. So a claim gets all that it could, if it takes whatever such steps can bring it without
// undoing an earlier claim.

import ./solver { Solution }
import ./transport { Problem, Route }

pub type Rations {
  pub readonly amounts: List<Int>,  // Those of the routes that go short aren't kept up to date.
  pub readonly effort: Int = 0,
  routes: [Route],
  pools: List<Pool>,
  routes_from_source: List<List<Size>>,  // Only those at the best rate.

  // Searches are numbered, so that their marks needn't be cleared.
  search: Int = 0,
  source_seen_in: List<Int>,
}

type Pool {
  routes: List<Size> = [],     // Those that supply it at the best rate.
  may_go_short: Bool = false,  // Whether going short is at the best rate too.
  unclaimed: Int = 0,          // Units that it's supplied with, and that no claim has taken.
  seen_in: Int = 0,

  // A search from here has failed. Later claims only leave less to find, so it would again.
  is_exhausted: Bool = false,
}

// A pool that a search has reached, which hands units over unless the search began there.
type Step { pool: Size, handover: Handover? }

// Units leave one route and join another from the same source, which leads to an earlier step.
type Handover { from_route: Size, to_route: Size, to_step: Size }

// The problem has a need for each pool, and `best` is one of its cheapest solutions.
pub fn Rations.new(problem: Problem, best: Solution) -> Rations {
  var pools = List.filled(problem.demands.size, Pool {})
  var routes_from_source = List.filled(problem.capacities.size, List<Size>())
  for at, route in problem.routes {
    if best.certificate.rate(route) != best.certificate.best_rates[route.need] { continue }

    edit pool = pools[route.need]
    if route.goes_short() {
      pool.may_go_short = true
    } else {
      pool.routes.push(at)
      pool.unclaimed += best.amounts[at]
      routes_from_source[route.source].push(at)
    }
  }

  Rations {
    amounts: best.amounts,
    routes: problem.routes,
    pools,
    routes_from_source,
    source_seen_in: List.filled(problem.capacities.size, 0),
  }
}

// Returns how many of these units a pool can be given for good. Its claims have to add up to its
// demand.
pub fn Rations.claim_units(edit self, pool: Size, wanted: Int) -> Int {
  while @pools[pool].unclaimed < wanted and @find_donor(pool) is some(steps) {
    @pass_along(steps, wanted - @pools[pool].unclaimed)
  }

  units = min(wanted, @pools[pool].unclaimed)
  @pools[pool].unclaimed -= units
  units
}

// Returns steps that end at another pool that could give up some units. The search is breadth
// first, so the number of searches doesn't depend on the quantities.
fn Rations.find_donor(edit self, pool: Size) -> List<Step>? {
  if @pools[pool].is_exhausted { return none }

  @search += 1
  @pools[pool].seen_in = @search
  var steps: List<Step> = [Step { pool, handover: none }], to_step = 0
  while to_step < steps.size {
    for at in 0..@pools[steps[to_step].pool].routes.size {
      to_route = @pools[steps[to_step].pool].routes[at]
      source = @routes[to_route].source
      @effort += 1
      if @source_seen_in[source] == @search { continue }

      @source_seen_in[source] = @search
      for from_route in @routes_from_source[source] {
        edit holder = @pools[@routes[from_route].need]
        if @amounts[from_route] == 0 or holder.seen_in == @search or holder.is_exhausted {
          continue
        }

        holder.seen_in = @search
        handover = Handover { from_route, to_route, to_step }
        steps.push(Step { pool: @routes[from_route].need, handover })
        if holder.may_go_short and holder.unclaimed > 0 { return steps }
      }
    }

    to_step += 1
  }

  for step in steps { @pools[step.pool].is_exhausted = true }
  none
}

// Moves as many units as it can, up to `wanted`, from the last step's pool to the first's.
fn Rations.pass_along(edit self, steps: [Step], wanted: Int) {
  donor = steps[steps.size - 1]
  var path = List<Handover>(), next = donor.handover
  var units = min(wanted, @pools[donor.pool].unclaimed)
  while next is some(handover) {
    path.push(handover)
    units = min(units, @amounts[handover.from_route])
    next = steps[handover.to_step].handover
  }

  @pools[donor.pool].unclaimed -= units
  @pools[steps[0].pool].unclaimed += units
  for handover in path {
    @amounts[handover.from_route] -= units
    @amounts[handover.to_route] += units
  }
}
