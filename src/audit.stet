// Decides whether flows have converged. It knows nothing of how they were found.
//
// A network has far too many loops to try one by one, and if each of a few is within a tolerance,
// a larger one that's made from them may not be. So this takes a head for each node, and adds up
// how far each open link's loss is from the drop between its ends. Around a loop the drops cancel,
// and between two reservoirs they add up to the difference in level. So no loop or path can miss
// by more than that sum, whatever the heads are. proofs/audit.stet proves that, rounding included.
//
// A stopped pump is on no loop or path. It adds to the sum only if its lift is too low to stop it.
part proofs/audit

import ./laws { head_lost, keep_levels, lift_shortfall, run_forward, stay_dry }
import ./network { Link, Network, Pump }
import ./routes { far_end, has_no_repeats, head_left, is_route }

pub data Tolerances { flow: F64, head: F64 }

pub type Audit {
  // For each node, how far its flows may be from balancing. That's 0 for a reservoir.
  pub readonly imbalances: List<F64>,
  // For each link, how far its loss may be from the drop in head. That's 0 for a closed valve,
  // and for a stopped pump it's how far its lift may be below its shutoff head.
  pub readonly mismatches: List<F64>,
  // No loop, and no path between reservoirs, misses by more than this.
  pub readonly loop_error: F64,
  pub readonly has_passed: Bool,
}

pub fn Audit.of(
  network: Network,
  demands: [F64],
  flows: [F64],
  heads: [F64],
  tolerances: Tolerances,
) -> Audit {
  require flows.size == network.links.size
  require demands.size == network.nodes.size, heads.size == network.nodes.size

  claim if result.has_passed { junctions_balance(network, demands, flows, tolerances.flow) }
  claim if result.has_passed { gaps_sum_within(network, flows, heads, tolerances.head) }
  claim if result.has_passed and is_practical(tolerances.head) {
    routes_close(network.links, flows, heads, tolerances.head)
  }

  claim if result.has_passed { run_forward(network, flows) }
  claim if result.has_passed { stops_are_held(network.links, heads, tolerances.head) }

  // Flows only fail for a reason that can be named, given what the solver never gets wrong.
  claim if stay_dry(network, flows)
      and run_forward(network, flows)
      and keep_levels(network, heads)
      and not result.has_passed {
    result.imbalances.any(imbalance => not imbalance <= tolerances.flow)
      or not result.loop_error <= tolerances.head
  }

  claim if not result.loop_error <= 0.0 { result.mismatches.any(mismatch => not mismatch <= 0.0) }

  imbalances = junction_imbalances(network, demands, flows)
  (mismatches, loop_error) = link_mismatches(network, flows, heads, tolerances.head)
  proof if loop_error <= tolerances.head and is_practical(tolerances.head) {
    routes_are_bounded(network.links, flows, heads, mismatches, tolerances.head)
  }

  // Each test is written so that a NaN fails it.
  has_passed = imbalances.all(imbalance => imbalance <= tolerances.flow)
    and loop_error <= tolerances.head
    and are_shut_links_dry(network, flows)
    and are_pumps_forward(network, flows)
    and are_levels_kept(network, heads)
  Audit { imbalances, mismatches, loop_error, has_passed }
}

// Returns the size of a computed sum, plus an allowance for the rounding in terms whose sizes add
// up to `bulk`. Without that, a huge flow or head could hide a small error.
fn with_rounding(sum: F64, bulk: F64) -> F64 {
  claim if result == result { sum.abs() <= result }

  max(sum.abs(), sum.abs() + 2.0 * F64.epsilon() * bulk)
}

fn junction_imbalances(network: Network, demands: [F64], flows: [F64]) -> List<F64> {
  require flows.size == network.links.size, demands.size == network.nodes.size

  claim result.size == network.nodes.size
  claim every node in 0..result.size {
    if not network.nodes[node].is_reservoir() and result[node] == result[node] {
      (net_inflow(network.links, flows, node, flows.size) - demands[node]).abs() <= result[node]
    }
  }

  var inflows = List.filled(demands.size, 0.0), bulks = demands.map(demand => demand.abs())
  for at, link in network.links {
    invariant inflows.size == demands.size
    invariant every node in 0..demands.size {
      identical(inflows[node], net_inflow(network.links, flows, node, at))
    }

    inflows[link.from] -= flows[at]
    inflows[link.to] += flows[at]
    for end in [link.from, link.to] { bulks[end] += flows[at].abs() + inflows[end].abs() }
  }

  List.filled_by(demands.size, node => {
    if network.nodes[node].is_reservoir() { return 0.0 }
    with_rounding(inflows[node] - demands[node], bulks[node])
  })
}

// Returns each link's mismatch, and their sum.
fn link_mismatches(
  network: Network,
  flows: [F64],
  heads: [F64],
  tolerance: F64,
) -> (List<F64>, F64) {
  require flows.size == network.links.size

  claim if is_practical(tolerance) {
    are_mismatches(network.links, flows, heads, result.0, tolerance)
  }

  claim every mismatch in result.0 { not mismatch < 0.0 }
  claim identical(result.1, total_of(result.0, flows.size))
  claim if result.1 == result.1 {
    total_mismatch(network.links, flows, heads, flows.size) <= result.1
  }

  claim if result.1 <= tolerance { stops_are_held(network.links, heads, tolerance) }
  claim if not result.1 <= 0.0 { result.0.any(mismatch => not mismatch <= 0.0) }

  mismatches = List.filled_by(flows.size, at => {
    link = network.links[at]
    match link.kind {
      :closed_valve => 0.0
      :stopped_pump(pump) => stop_mismatch(link, pump, heads[link.from], heads[link.to])
      :pipe(_) | :pump(_) | :open_valve =>
        link_mismatch(link, flows[at], heads[link.from], heads[link.to], tolerance)
    }
  })

  var total = 0.0
  for at, mismatch in mismatches {
    invariant if total == total {
      0.0 <= total_mismatch(network.links, flows, heads, at) <= total
    }

    invariant if total == total {
      every done in 0..at { mismatches[done] <= total }
    }

    spec link = network.links[at]
    proof if link.is_open() {
      sum_of_larger(
        total_mismatch(network.links, flows, heads, at),
        total,
        (heads[link.from] - heads[link.to] - head_lost(link, flows[at])).abs(),
        mismatch,
      )
    }

    total += mismatch
  }

  (mismatches, total)
}

// Adding up mismatches rounds too, so each is counted as this share of the tolerance more.
const summing_share = 2e-14

fn link_mismatch(link: Link, flow: F64, from_head: F64, to_head: F64, tolerance: F64) -> F64 {
  claim if result == result {
    (from_head - to_head - head_lost(link, flow)).abs() <= result
  }

  claim if is_practical(tolerance) {
    covers(result, from_head, to_head, head_lost(link, flow), tolerance)
  }

  loss = link.head_loss(flow)
  bulk = from_head.abs() + to_head.abs() + loss.abs()
  with_rounding(from_head - to_head - loss, bulk)
    + tolerance.abs() * summing_share
    + link.loss_rounding(flow).abs()
}

fn stop_mismatch(link: Link, pump: Pump, from_head: F64, to_head: F64) -> F64 {
  claim not result < 0.0
  claim if result == result { lift_shortfall(pump, from_head, to_head) <= result }

  shutoff = pump.shutoff_head()
  bulk = from_head.abs() + to_head.abs() + shutoff.abs()
  allowance = 2.0 * F64.epsilon() * bulk + link.loss_rounding(0.0).abs()
  shortfall = shutoff - (to_head - from_head) + allowance
  if shortfall < 0.0 { 0.0 } else { shortfall }
}

fn are_shut_links_dry(network: Network, flows: [F64]) -> Bool {
  require flows.size == network.links.size

  claim result == stay_dry(network, flows)

  for at, link in network.links {
    if not link.is_open() and flows[at] != 0.0 { return false }
  }

  true
}

fn are_pumps_forward(network: Network, flows: [F64]) -> Bool {
  require flows.size == network.links.size

  claim result == run_forward(network, flows)

  for at, link in network.links {
    if link.kind is :pump(_) and flows[at] < 0.0 { return false }
  }

  true
}

fn are_levels_kept(network: Network, heads: [F64]) -> Bool {
  require heads.size == network.nodes.size

  claim result == keep_levels(network, heads)

  for at, node in network.nodes {
    if node.kind is :reservoir(level) and heads[at] != level { return false }
  }

  true
}

// The rules, as the claims state them.

pub spec fn junctions_balance(
  network: Network,
  demands: [F64],
  flows: [F64],
  tolerance: F64,
) -> Bool {
  flows.size == network.links.size
    and demands.size == network.nodes.size
    and (every at in 0..flows.size {
      if network.links[at].kind is :closed_valve | :stopped_pump(_) { flows[at] == 0.0 }
    })
    and every node in 0..demands.size {
      if network.nodes[node].kind is :junction(_) {
        (net_inflow(network.links, flows, node, flows.size) - demands[node]).abs() <= tolerance
      }
    }
}

pub spec fn gaps_sum_within(network: Network, flows: [F64], heads: [F64], tolerance: F64) -> Bool {
  flows.size == network.links.size
    and heads.size == network.nodes.size
    and total_mismatch(network.links, flows, heads, flows.size) <= tolerance
    and every node in 0..heads.size {
      if network.nodes[node].kind is :reservoir(level) { heads[node] == level }
    }
}

// No stopped pump's lift is below its shutoff head by more than the tolerance.
pub spec fn stops_are_held(links: [Link], heads: [F64], tolerance: F64) -> Bool {
  every link in links {
    if link.kind is :stopped_pump(pump) {
      link.from < heads.size
        and link.to < heads.size
        and lift_shortfall(pump, heads[link.from], heads[link.to]) <= tolerance
    }
  }
}

// Follow any loop or path that repeats no link, and take each link's loss off the head at its
// start. What's left is within the tolerance of the head at its end. So a loop comes back to the
// head that it began with, and a path between reservoirs gets from one level to the other.
pub spec fn routes_close(links: [Link], flows: [F64], heads: [F64], tolerance: F64) -> Bool {
  every start in 0..heads.size {
    every end in 0..heads.size {
      every route: List<Size> {
        if is_route(links, start, route, end) and has_no_repeats(route) and route.size > 0 {
          (heads[end] - head_left(links, flows, heads[start], route, end)).abs() <= tolerance
        }
      }
    }
  }
}

// The prover needs a range to follow the rounding.
pub spec fn is_practical(head_tolerance: F64) -> Bool { 1e-15 <= head_tolerance <= 1e6 }

// The sum of the first `count` numbers.
pub spec fn total_of(numbers: [F64], count: Int) -> F64 {
  if count <= 0 or count > numbers.size {
    0.0
  } else {
    total_of(numbers, count - 1) + numbers[count - 1]
  }
}

// What the first `count` links bring to a node, less what they take from it.
pub spec fn net_inflow(links: [Link], flows: [F64], node: Int, count: Int) -> F64 {
  if count <= 0 or count > links.size or count > flows.size { return 0.0 }
  link = links[count - 1]
  before = net_inflow(links, flows, node, count - 1)
  after_leaving = if link.from == node { before - flows[count - 1] } else { before }
  if link.to == node { after_leaving + flows[count - 1] } else { after_leaving }
}

// The sum, over the first `count` links, of how far an open one's loss is from its drop in head.
pub spec fn total_mismatch(links: [Link], flows: [F64], heads: [F64], count: Int) -> F64 {
  if count <= 0 or count > links.size or count > flows.size { return 0.0 }
  link = links[count - 1]
  before = total_mismatch(links, flows, heads, count - 1)
  if link.kind is :closed_valve | :stopped_pump(_) { return before }
  if link.from >= heads.size or link.to >= heads.size { return F64.nan() }
  before + (heads[link.from] - heads[link.to] - head_lost(link, flows[count - 1])).abs()
}

// Someone who checks a single link against the heads at its ends never finds it out of tolerance.
pub proof fn no_link_is_far_off(
  network: Network,
  flows: [F64],
  heads: [F64],
  tolerance: F64,
  at: Size,
) {
  require gaps_sum_within(network, flows, heads, tolerance)
  require at < network.links.size, network.links[at].is_open()
  require network.links[at].from < heads.size, network.links[at].to < heads.size

  spec link = network.links[at]
  claim (heads[link.from] - heads[link.to] - head_lost(link, flows[at])).abs() <= tolerance

  total_only_grows(network.links, flows, heads, at + 1, flows.size)
  total_only_grows(network.links, flows, heads, 0, at)
}

proof fn total_only_grows(links: [Link], flows: [F64], heads: [F64], some_count: Int, count: Int) {
  require 0 <= some_count <= count <= links.size, links.size == flows.size

  spec total = total_mismatch(links, flows, heads, count)
  claim if total == total {
    0.0 <= total_mismatch(links, flows, heads, some_count) <= total
  }

  if count > 0 {
    total_only_grows(links, flows, heads, min(some_count, count - 1), count - 1)
  }
}

proof fn sum_of_larger(a: F64, larger_a: F64, b: F64, larger_b: F64) {
  claim if 0.0 <= a <= larger_a and 0.0 <= b <= larger_b { 0.0 <= a + b <= larger_a + larger_b }

  prove if 0.0 <= a <= larger_a and 0.0 <= b <= larger_b {
    a + b <= larger_a + b and larger_a + b <= larger_a + larger_b
  }
}
