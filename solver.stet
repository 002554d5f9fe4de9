// Solves a transportation problem by successive shortest paths. The graph package's min_cost_flow
// won't do, since its costs are single u32s.
//
// Needs are served one at a time. A need may take from a source that's used up, if another need
// then moves to a different source, and so on along a path that ends at a source with units to
// spare. Each source has a price, which is zero until it's used up, and every need is always served
// by the routes for which cost plus price is least. So no step of a path lowers that sum, and
// Dijkstra's search finds the cheapest path.

part estimate

import ./budgets
import ./certificate { Certificate }
import ./score { Score }
import ./transport { Plan, Problem, Route, Shipment }

// An amount for each route, and the evidence that no other amounts would cost less.
pub data Solution {
  amounts: List<Int>,
  certificate: Certificate,
  effort: Int,  // How many times the searches tried a route.
}

type Solver {
  routes: [Route],
  routes_to_need: List<List<Size>>,
  routes_from_source: List<List<Size>>,
  amounts: List<Int>,
  spare: List<Int>,
  prices: List<Score>,
  effort: Int = 0,

  // Searches are numbered, so that their marks needn't be cleared.
  search: Int = 0,
  need_seen_in: List<Int>,
  source_seen_in: List<Int>,
  queue: Heap<Step> = Heap(),
  steps_queued: Int = 0,
  best_ending: Step? = none,  // The cheapest way found so far to a source with units to spare.
  steps: List<Step> = [],     // The cheapest way to each source that this search has reached.
}
  // The time depends on the size of the problem, whatever its quantities and costs.
  where search <= budgets.most_searches_per_size * (routes_to_need.size + routes_from_source.size)

// The last route of a path.
type Step {
  route: Size,
  replaces: Handover?,  // This is none for the first step.
  path_cost: Score,
  priority: Score,  // The path's cost plus the price of the source where it ends.
  order: Int,
}

// A route that gives up units to an earlier step, which is named by its position in `steps`.
type Handover { route: Size, to_step: Size }

// Each of these finds a cheapest solution, but where several tie they may find different ones. A
// recipe's allocation shows which was found, so it has to be solved in the standard way.
pub type Approach =
  | standard

  // Turns to solving bit by bit sooner. That's several times as quick when a few needs take
  // thousands of paths, as when the largest of many graded sizes is bought for the smallest.
  | impatient

  // Serves first the needs that would cost most to leave short, and of those the largest. A need
  // then never has to search for a lighter one to go short in its place, which on a menu can take
  // ten times as long.
  | heaviest_first

// Units that a need has yet to be given.
data Request { need: Size, units: Int }

pub fn solve(problem: Problem, approach: Approach = :standard) -> Solution {
  var solver = Solver.new(problem)
  unmet = match approach {
    :standard | :impatient => solver.fill_free_routes(problem.demands)
    :heaviest_first => heaviest_first(problem)
  }

  max_searches = match approach {
    :standard | :heaviest_first => budgets.searches_per_size * solver.size()
    :impatient => budgets.impatient_searches_per_need * unmet.count(request => request.units > 0)
      + solver.size() / budgets.size_per_impatient_search
  }

  // The costs can be such that every unit has a path of its own, which could take forever.
  if not solver.serve(unmet, max_searches) { solver.restart_bit_by_bit(problem) }

  solver.solution(problem)
}

// Solves a problem from the solution that it had before one source was given `extra` more units.
//
// Think of whatever is left over as going to one more need, which can use any source for nothing.
// Only the new units are then spare, and serving that need moves them to where they save the most.
pub fn solve_with_more(problem: Problem, before: Solution, raised: Size, extra: Int) -> Solution {
  count = problem.capacities.size
  to_leftovers =
    List.filled_by(count, source => Route { need: problem.demands.size, source, cost: Score {} })

  remaining = Problem {
    demands: List.filled(problem.demands.size, 0) + [extra],
    capacities: List.filled_by(count, source => if source == raised { extra } else { 0 }),
    routes: problem.routes + to_leftovers,
  }

  var solver = Solver.new(remaining)
  solver.amounts = before.amounts + List.filled(count, 0)
  solver.prices = before.certificate.prices

  // Each of these searches may try every route, so if it takes many it's quicker to start afresh.
  max_searches = budgets.searches_to_resume + before.effort / remaining.routes.size
  leftovers = Request { need: problem.demands.size, units: extra }
  if not solver.serve([leftovers], max_searches) { return solve(problem, :impatient) }

  // Only the differences between prices matter, and what's left over has the lowest.
  lowest = solver.prices.min() else panic("the raised source has a price")
  for edit price in solver.prices { price = price.minus(lowest) }
  solver.solution(problem)
}

fn requests_for(demands: [Int]) -> List<Request> {
  List.filled_by(demands.size, need => Request { need, units: demands[need] })
}

fn heaviest_first(problem: Problem) -> List<Request> {
  var weights = List.filled(problem.demands.size, 0)
  for route in problem.routes {
    weights[route.need] = max(weights[route.need], route.cost.shortfall)
  }

  var requests = requests_for(problem.demands)
  requests.sort_by(request => (-weights[request.need], -request.units))
  requests
}

fn Solver.new(problem: Problem) -> Solver {
  var routes_from_source = List.filled(problem.capacities.size, List<Size>())
  for at, route in problem.routes { routes_from_source[route.source].push(at) }

  Solver {
    routes: problem.routes,
    routes_to_need: problem.routes_by_need(),
    routes_from_source,
    amounts: List.filled(problem.routes.size, 0),
    spare: problem.capacities.map(capacity => capacity else Int.max_value()),
    prices: List.filled(problem.capacities.size, Score {}),
    need_seen_in: List.filled(problem.demands.size, 0),
    source_seen_in: List.filled(problem.capacities.size, 0),
  }
}

fn Solver.size(self) -> Int { @routes_to_need.size + @routes_from_source.size }

// No cost is negative, so a route that costs nothing needs no search while all prices are zero.
// Returns what each need still lacks.
fn Solver.fill_free_routes(edit self, demands: [Int]) -> List<Request> {
  var unmet = requests_for(demands)
  for at, route in @routes {
    if route.cost != Score {} { continue }
    amount = min(unmet[route.need].units, @spare[route.source])
    @amounts[at] = amount
    @spare[route.source] -= amount
    unmet[route.need].units -= amount
  }

  unmet
}

// Meets the requests in order. Returns false if it runs out of searches first.
fn Solver.serve(edit self, requests: [Request], max_searches: Int) -> Bool {
  last_search = @search + max_searches
  for request in requests {
    var unmet = request.units
    while unmet > 0 {
      decreases unmet

      if @search == last_search { return false }
      last = @find_cheapest_path(request.need)
      @raise_prices(last)
      amount = min(unmet, @room_along(last))
      @ship_along(last, amount)
      unmet -= amount
    }
  }

  true
}

// Solves the problem in lots of 2^62 units, then in lots of half that size, and so on down to one.
// Demands are rounded down and capacities up. So each round's plan is the best for the next, apart
// from at most one more lot for each need, and one to give back for each source.
fn Solver.restart_bit_by_bit(edit self, problem: Problem) {
  @amounts = List.filled(@amounts.size, 0)
  @prices = List.filled(@prices.size, Score {})
  for bit in reverse 0..=62 {
    for edit amount in @amounts { amount *= 2 }
    var unmet = requests_for(problem.demands.map(demand => (demand >> bit) & 1))
    for source, capacity in problem.capacities {
      in_use = @routes_from_source[source].filter(route => @amounts[route] > 0)
      lots = capacity?.ceil_div(1 << bit) else Int.max_value()
      @spare[source] = lots - in_use.sum(route => @amounts[route])
      if @spare[source] < 0 {
        @spare[source] += 1
        @amounts[in_use[0]] -= 1
        unmet[@routes[in_use[0]].need].units += 1
      }
    }

    if not @serve(unmet, max_searches: @size()) { panic("each search moves at least one lot") }
  }
}

// Returns the last step of the cheapest path from a need to a source with units to spare.
fn Solver.find_cheapest_path(edit self, need: Size) -> Step {
  @begin_search()
  @queue_routes(need, Score {}, none)
  @follow_queue()
  @best_ending else panic("there's always a way to meet a need")
}

fn Solver.begin_search(edit self) {
  @search += 1
  @queue.clear()
  @steps.clear()
  @best_ending = none
}

// Takes steps, cheapest first, until none could lead to a better ending.
fn Solver.follow_queue(edit self) {
  while @queue.pop(comes_first) is some(step) and @could_improve(step.priority) {
    source = @routes[step.route].source
    if @source_seen_in[source] == @search { continue }

    @source_seen_in[source] = @search
    to_step = @steps.size
    @steps.push(step)
    for at in 0..@routes_from_source[source].size {
      route = @routes_from_source[source][at]
      holder = @routes[route].need
      if @amounts[route] > 0 and @need_seen_in[holder] != @search {
        @queue_routes(holder, step.path_cost.minus(@routes[route].cost), Handover {
          route,
          to_step,
        })
      }
    }
  }
}

fn Solver.could_improve(self, priority: Score) -> Bool {
  if @best_ending is some(best) { priority < best.priority } else { true }
}

fn Solver.queue_routes(edit self, need: Size, cost_so_far: Score, replaces: Handover?) {
  @need_seen_in[need] = @search
  @effort += @routes_to_need[need].size
  for route in @routes_to_need[need] {
    source = @routes[route].source
    if @source_seen_in[source] == @search { continue }

    path_cost = cost_so_far.plus(@routes[route].cost)
    priority = path_cost.plus(@prices[source])
    if not @could_improve(priority) { continue }

    step = Step { route, replaces, path_cost, priority, order: @steps_queued }
    if @spare[source] > 0 { @best_ending = step } else { @queue.push(step, comes_first) }
    @steps_queued += 1
  }
}

// Ties are taken breadth first. Otherwise paths could take turns to move one unit back and forth,
// until the searches ran out. solver.tests has a problem where they would.
fn comes_first(a: Step, b: Step) -> Bool { (a.priority, a.order) < (b.priority, b.order) }

// Makes each source that the search passed through as dear as the one where it ended.
fn Solver.raise_prices(edit self, last: Step) {
  for step in @steps {
    @prices[@routes[step.route].source] = last.priority.minus(step.path_cost)
  }
}

fn Solver.room_along(self, last: Step) -> Int {
  var room = @spare[@routes[last.route].source], replaces = last.replaces
  while replaces is some(handover) {
    room = min(room, @amounts[handover.route])
    replaces = @steps[handover.to_step].replaces
  }

  room
}

fn Solver.ship_along(edit self, last: Step, amount: Int) {
  @spare[@routes[last.route].source] -= amount
  @amounts[last.route] += amount
  var replaces = last.replaces
  while replaces is some(handover) {
    step = @steps[handover.to_step]
    @amounts[handover.route] -= amount
    @amounts[step.route] += amount
    replaces = step.replaces
  }
}

// Leaves out any need and routes that were added to the problem.
fn Solver.solution(take self, problem: Problem) -> Solution {
  best_rates = @routes_to_need[..problem.demands.size].map(routes => @best_rate(routes))
  certificate = Certificate { prices: take @prices, best_rates }
  var amounts = take @amounts
  amounts.truncate(problem.routes.size)
  Solution { amounts, certificate, effort: @effort }
}

// The least that cost plus price comes to on any of one need's routes.
fn Solver.best_rate(self, routes: [Size]) -> Score {
  rates = routes.map(at => @routes[at].cost.plus(@prices[@routes[at].source]))
  rates.min() else panic("every need has a route")
}
