// Picks out what's most to blame when flows fail their audit.
import ./audit { Audit, Tolerances }
import ./network { Network }
import ./routes { has_no_repeats }
import ./tree { Route, Tree }

const max_named = 5

// Each list has the worst first, and is empty if that tolerance was met.
pub data Offenders { junctions: List<Offender>, loops: List<Offender>, loop_error: F64 }

// `at` is the position of the junction, or of the link whose mismatch this is.
pub data Offender { at: Size, place: Place, miss: F64 }

// A `link` closes no loop. It's a stopped pump whose lift is too low, or else it's in the tree, and
// only misses when its heads are too large to be precise.
pub type Place = junction(Size) | route(Route) | link(Size)

pub fn Offenders.of(
  network: Network,
  tree: Tree,
  audit: Audit,
  tolerances: Tolerances,
) -> Offenders {
  claim result.are_worst_in(audit, tolerances)

  junctions = worst_junctions(audit.imbalances, tolerances.flow)

  // Small misses can add up to a failure, and then the largest of them are to blame.
  var links = worst_above(audit.mismatches, tolerances.head)
  if links.is_empty() and not audit.loop_error <= tolerances.head {
    links = worst_above(audit.mismatches, 0.0)
  }

  loops = links.map(link => Offender {
    at: link,
    place: if tree.chords.has(link) {
      :route(tree.route_closed_by(network, link))
    } else {
      :link(link)
    },
    miss: audit.mismatches[link],
  })

  Offenders { junctions, loops, loop_error: audit.loop_error }
}

// Names the junctions that go short. If no one of them is over the tolerance, though all of a
// zone's together are, it names the largest.
pub fn Offenders.among_junctions(imbalances: [F64], tolerance: F64) -> Offenders {
  claim result.are_worst_of(imbalances, tolerance)
  claim if imbalances.any(imbalance => imbalance > 0.0) { result.junctions.size > 0 }

  limit = if imbalances.all(imbalance => imbalance <= tolerance) { 0.0 } else { tolerance }
  Offenders { junctions: worst_junctions(imbalances, limit), loops: [], loop_error: 0.0 }
}

fn worst_junctions(imbalances: [F64], limit: F64) -> List<Offender> {
  worst_above(imbalances, limit)
    .map(node => Offender { at: node, place: :junction(node), miss: imbalances[node] })
}

// Returns the positions of the largest misses that are above `limit`. A NaN is the worst of all.
fn worst_above(misses: [F64], limit: F64) -> List<Size> {
  claim are_worst(result, misses, limit)

  var positions = List<Size>()
  for at, miss in misses {
    invariant every named in positions { named < at and not misses[named] <= limit }
    invariant every other in 0..at { misses[other] <= limit or positions.has(other) }
    invariant has_no_repeats(positions)

    if not miss <= limit { positions.push(at) }
  }

  positions.sort_by(at => if misses[at].is_nan() { -F64.infinity() } else { -misses[at] })
  positions.truncate(max_named)
  positions
}

// The junctions and links that are named are the worst that miss their tolerances. If no one link
// does, but all of them together do, they're the worst of those that miss at all.
pub spec fn Offenders.are_worst_in(self, audit: Audit, tolerances: Tolerances) -> Bool {
  is_only_the_sum = audit.mismatches.all(miss => miss <= tolerances.head)
    and not audit.loop_error <= tolerances.head
  link_limit = if is_only_the_sum { 0.0 } else { tolerances.head }
  are_worst(@junctions.map(offender => offender.at), audit.imbalances, tolerances.flow)
    and are_worst(@loops.map(offender => offender.at), audit.mismatches, link_limit)
    and (every offender in @junctions {
      offender.place == :junction(offender.at) and offender.shows(audit.imbalances)
    })
    and every offender in @loops {
      offender.is_on_its_link() and offender.shows(audit.mismatches)
    }
}

pub spec fn Offenders.are_worst_of(self, imbalances: [F64], tolerance: F64) -> Bool {
  limit = if imbalances.all(imbalance => imbalance <= tolerance) { 0.0 } else { tolerance }
  are_worst(@junctions.map(offender => offender.at), imbalances, limit)
    and every offender in @junctions {
      offender.place == :junction(offender.at) and offender.shows(imbalances)
    }
}

spec fn Offender.shows(self, misses: [F64]) -> Bool {
  @at < misses.size and identical(@miss, misses[@at])
}

spec fn Offender.is_on_its_link(self) -> Bool {
  match @place {
    :junction(_) => false
    :route(route) => route.links.has(@at)
    :link(link) => link == @at
  }
}

// Up to five different positions are named, worst first, and each is over the limit. Another that's
// over it is only left out for five that are at least as bad.
spec fn are_worst(named: [Size], misses: [F64], limit: F64) -> Bool {
  named.size <= 5
    and has_no_repeats(named)
    and (every at in named { at < misses.size and not misses[at] <= limit })
    and (every later in 0..named.size {
      every earlier in 0..later { not is_worse(misses[named[later]], misses[named[earlier]]) }
    })
    and every other in 0..misses.size {
      if not misses[other] <= limit and not named.has(other) {
        named.size == 5 and every at in named { not is_worse(misses[other], misses[at]) }
      }
    }
}

spec fn is_worse(a: F64, b: F64) -> Bool { a > b or (a.is_nan() and b.is_finite()) }

expect worst_above([1.0, 3.0, F64.nan(), 2.0], 1.0) == [2, 1, 3]
expect worst_above([1.0, 2.0, 3.0, 4.0, 5.0, 6.0, 7.0], 0.0) == [6, 5, 4, 3, 2]
