// How far a region's edges go, where they have a bearing on it.

import ./edges { Node }
import ./rings { Rings }

// How far an edge goes along u, and along v.
pub data Travel { run: Int, rise: Int }

pub fn Travel.length(self) -> F64 { F64(@run).hypot(F64(@rise)) }

// Returns each edge's travel within the box around the outline, in the order of Rings.edges. A hole
// may reach any distance outside that box.
pub fn travels_of(rings: Rings) -> List<Travel> {
  var low = rings.outline[0].from, high = low
  for edge in rings.outline {
    low = Node { u: min(low.u, min(edge.from.u, edge.to.u)), v: min(low.v, edge.from.v) }
    high = Node { u: max(high.u, max(edge.from.u, edge.to.u)), v: max(high.v, edge.to.v) }
  }

  rings.edges().map(edge => Travel {
    run: edge.to.u.clamp(low.u, high.u) - edge.from.u.clamp(low.u, high.u),
    rise: edge.to.v.clamp(low.v, high.v) - edge.from.v.clamp(low.v, high.v),
  })
}
