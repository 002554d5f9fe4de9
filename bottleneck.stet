// Groups of needs and sources that compete only among themselves.

import ./network { shortage_source }
import ./transport { Problem, Shipment }

// A flag for each need and each source, which is set if it's in the group.
pub data Group { needs: List<Bool>, sources: List<Bool> }

// Whether the group has every source that its needs could use, apart from going short, and every
// need that its sources serve.
pub fn Group.is_closed(self, problem: Problem, shipments: [Shipment]) -> Bool {
  problem.routes.all(
    route => route.source == shortage_source or @sources[route.source] or not @needs[route.need]
  )
    and shipments.all(
      shipment => @needs[shipment.route.need] or not @sources[shipment.route.source]
    )
}
