// Picks out what's most to blame when flows fail their audit.
import ./audit { Audit, Tolerances }
import ./network { Network }
import ./tree { Route, Tree }

const max_named = 5

// Each list has the worst first, and is empty if that tolerance was met.
pub data Offenders { junctions: List<Offender>, loops: List<Offender>, loop_error: F64 }
pub data Offender { place: Place, miss: F64 }

// A link in the tree closes no loop, and only misses when its heads are too large to be precise.
pub type Place = junction(Size) | route(Route) | link(Size)

pub fn Offenders.of(
  network: Network,
  tree: Tree,
  audit: Audit,
  tolerances: Tolerances,
) -> Offenders {
  junctions = worst_above(audit.imbalances, tolerances.flow)
    .map(node => Offender { place: :junction(node), miss: audit.imbalances[node] })

  // Small misses can add up to a failure, and then the largest of them are to blame.
  var links = worst_above(audit.mismatches, tolerances.head)
  if links.is_empty() and not audit.loop_error <= tolerances.head {
    links = worst_above(audit.mismatches, 0.0)
  }

  loops = links.map(link => Offender {
    place: if tree.chords.has(link) {
      :route(tree.route_closed_by(network, link))
    } else {
      :link(link)
    },
    miss: audit.mismatches[link],
  })

  Offenders { junctions, loops, loop_error: audit.loop_error }
}

// Returns the positions of the largest misses that are above `limit`. A NaN is the worst of all.
fn worst_above(misses: [F64], limit: F64) -> List<Size> {
  var positions = List<Size>()
  for at, miss in misses {
    if not miss <= limit { positions.push(at) }
  }

  positions.sort_by(at => if misses[at].is_nan() { -F64.infinity() } else { -misses[at] })
  positions.truncate(max_named)
  positions
}

expect worst_above([1.0, 3.0, F64.nan(), 2.0], 1.0) == [2, 1, 3]
expect worst_above([1.0, 2.0, 3.0, 4.0, 5.0, 6.0, 7.0], 0.0) == [6, 5, 4, 3, 2]
