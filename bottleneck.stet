// Groups of needs and sources that compete only among themselves.
//
// If such a group has used up its sources, it's a bottleneck: whatever it's short of can only be
// made up by adding that much to one of them.

part proofs/bottleneck

import ./network { can_fill, is_solved, models_shortage, short_units }
import ./transport { End, Plan, Problem, Shipment, flow, shortage_source, total }

// A flag for each need and each source, which is set if it's in the group.
pub data Group { needs: List<Bool>, sources: List<Bool> }

// Whether the group has every source that its needs could use, apart from going short, and every
// need that its sources serve.
pub fn Group.is_closed(self, problem: Problem, shipments: [Shipment]) -> Bool {
  claim if result { closed(@needs, @sources, problem, shipments) }

  problem.routes.all(
    route => route.goes_short() or @sources[route.source] or not @needs[route.need]
  )
    and shipments.all(
      shipment => @needs[shipment.route.need] or not @sources[shipment.route.source]
    )
}

pub spec fn is_in(members: [Bool], at: Int) -> Bool { 0 <= at < members.size and members[at] }

pub spec fn closed(
  needs: [Bool],
  sources: [Bool],
  problem: Problem,
  shipments: [Shipment],
) -> Bool {
  (every route in problem.routes {
    if route.source != shortage_source and is_in(needs, route.need) { is_in(sources, route.source) }
  })
    and every shipment in shipments {
      if is_in(sources, shipment.route.source) { is_in(needs, shipment.route.need) }
    }
}
