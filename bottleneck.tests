import ./score { Score }
import ./transport { Route }

// Need 0 goes short, since need 1 has the only unit of source 1. Need 1 could also use source 2.
fn is_closed(needs: List<Bool>, sources: List<Bool>) -> Bool {
  ends: List<(Size, Size)> = [(0, 0), (1, 1), (0, 1), (1, 2), (1, 0)]
  routes = ends.map(((need, source)) => Route { need, source, cost: Score {} })
  problem = Problem { demands: [1, 1], capacities: [none, 1, 0, 5], routes }
  Group { needs, sources }.is_closed(problem, routes[..2].map(route => Shipment {
    route,
    amount: 1,
  }))
}

test "a group is closed only if it has all that could help its needs" {
  expect is_closed([true, true], [false, true, true, false])
  expect not is_closed([true, false], [false, false, false, false])
  expect not is_closed([true, false], [false, true, false, false])
  expect not is_closed([true, true], [false, true, false, false])
}
