// How ties between paths are broken, which decides the time but not the cost.

// Lets `units` move from one source to another, at no cost.
data Link { from: Size, to: Size, units: Int }

const start = 0
const end = 1

// Each link is a need that begins at its `from`, and may give way to its `to`. One last need can
// only use `start`, and only `end` has units to spare.
fn problem_of(links: [Link], wanted: Int) -> Problem {
  count = 1 + (links.map(link => max(link.from, link.to)).max() else end)
  capacities: List<Int?> = List.filled_by(count, source => {
    held = links.filter(link => link.from == source).sum(link => link.units)
    if source == end { held + wanted } else { held }
  })

  var routes = List<Route>()
  for need, link in links {
    routes.push(Route { need, source: link.from, cost: Score {} })
    routes.push(Route { need, source: link.to, cost: Score {} })
  }

  routes.push(Route { need: links.size, source: start, cost: Score {} })
  Problem { demands: links.map(link => link.units) + [wanted], capacities, routes }
}

fn link(from: Size, to: Size, units: Int = 1) -> Link { Link { from, to, units } }

test "of paths that cost the same, one with the fewest handovers is taken" {
  var ways: List<List<Link>> = List.filled_by(4, way => [
    link(start, 2 + 2 * way),
    link(2 + 2 * way, 3 + 2 * way),
    link(3 + 2 * way, end),
  ])

  ways.insert(each(0..=4), [link(start, 10), link(10, end)])
  links = ways.flat_map(way => way)
  amounts = solve(problem_of(links, 1)).amounts
  for at, tried in links {
    expect (amounts[2 * at + 1] == 1) == (tried.from == 10 or tried.to == 10)
  }
}

// Each layer wraps the one before, and carries twice as much. A depth-first search would send all
// that it can through the inner layer and then send it all back, so one unit would cross the
// middle 2^40 times.
test "a trillion units aren't moved back and forth one at a time" {
  var first: Size = 2, last: Size = 3, units = 1
  var links: List<Link> = [link(first, last)]
  for _ in 0..40 {
    (before, after) = (last + 1, last + 2)
    layer: List<Link> = [
      link(before, last, units),
      link(last, after, units),
      link(before, first, units),
      link(first, after, units),
    ]

    links = layer + links
    first = before
    last = after
    units *= 2
  }

  problem = problem_of([link(start, first, units), link(last, end, units)] + links, units)
  expect solve(problem).amounts.last() == 1 << 40
}
