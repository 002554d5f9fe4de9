fn penalty(amount: Int) -> Score { Score { penalty: amount } }

// Two units are needed. Source 0 has one of them for nothing, and source 1 has plenty, at a cost.
const cheap = Route { need: 0, source: 0, cost: Score {} }
const dear = Route { need: 0, source: 1, cost: Score { penalty: 5 } }

fn confirms(from_cheap: Size, from_dear: Size, prices: List<Score>, best_rate: Score) -> Bool {
  problem = Problem { demands: [2], capacities: [1, none], routes: [cheap, dear] }
  shipments = [
    Shipment { route: cheap, amount: from_cheap },
    Shipment { route: dear, amount: from_dear },
  ]
  certificate = Certificate { prices, best_rates: [best_rate] }
  certificate.confirms(problem, shipments.filter(shipment => shipment.amount > 0))
}

expect confirms(1, 1, [penalty(5), penalty(0)], penalty(5))

test "no certificate confirms a plan that's dearer, over capacity, short or over its demand" {
  (from_cheap, from_dear) = each((0, 2), (2, 0), (1, 0), (1, 2))
  amounts = [-5, 0, 5, 10]
  for first in amounts {
    for second in amounts {
      for rate in amounts {
        expect not confirms(from_cheap, from_dear, [penalty(first), penalty(second)], penalty(rate))
      }
    }
  }
}
