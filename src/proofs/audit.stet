part of audit

// Why no route can miss by more than the sum of all the links' mismatches.
//
// Each link on a route moves the walker at most its own mismatch away from the nodes' heads. But a
// route takes the links in another order than the sum did, and floats round differently when
// they're reordered. So this counts in whole "ticks" of 1e-15 of the tolerance, which add exactly.
// The share of the tolerance that's in each mismatch pays for the rounding to ticks.

// What `link_mismatches` works out.
spec fn are_mismatches(
  links: [Link],
  flows: [F64],
  heads: [F64],
  mismatches: [F64],
  tolerance: F64,
) -> Bool {
  flows.size == links.size and mismatches.size == links.size and every at in 0..links.size {
    link = links[at]
    if link.kind is not :closed_valve | :stopped_pump(_) {
      link.from < heads.size
        and link.to < heads.size
        and covers(
          mismatches[at],
          heads[link.from],
          heads[link.to],
          head_lost(link, flows[at]),
          tolerance,
        )
    }
  }
}

// The mismatch is at least the link's gap with its allowances, unless it's a NaN.
spec fn covers(mismatch: F64, from: F64, to: F64, loss: F64, tolerance: F64) -> Bool {
  opaque
  mismatch != mismatch
    or (from - to - loss).abs()
        + 2.0 * F64.epsilon() * (from.abs() + to.abs() + loss.abs())
        + tolerance * summing_share
      <= mismatch
}

// A few ticks short of the mismatch.
spec fn ticks(mismatch: F64, tolerance: F64) -> Int {
  claim 0 <= result <= 2_000_000_000_000_000

  (mismatch / tolerance * 1e15 - 3.0).to_int_clamped(0, 2_000_000_000_000_000)
}

spec fn in_heads(count: Int, tolerance: F64) -> F64 {
  if 0 <= count <= 4_000_000_000_000_000 {
    F64(count) * (tolerance * 1e-15)
  } else {
    F64.infinity()
  }
}

proof fn routes_are_bounded(
  links: [Link],
  flows: [F64],
  heads: [F64],
  mismatches: [F64],
  tolerance: F64,
) {
  require is_practical(tolerance), are_mismatches(links, flows, heads, mismatches, tolerance)
  require every mismatch in mismatches { not mismatch < 0.0 }
  require total_of(mismatches, mismatches.size) <= tolerance

  claim routes_close(links, flows, heads, tolerance)

  spec counts = mismatches.map(mismatch => ticks(mismatch, tolerance))
  ticks_fit(mismatches, counts, tolerance, mismatches.size)
  prove every start in 0..heads.size {
    every end in 0..heads.size {
      every route: List<Size> {
        if is_route(links, start, route, end) and has_no_repeats(route) and route.size > 0 {
          (heads[end] - head_left(links, flows, heads[start], route, end)).abs() <= tolerance
        }
      }
    }
  } by {
    route_within_all(counts, route)
    fewer_ticks(ticks_along(counts, route), counts.sum(), tolerance)
    walk(links, flows, heads, mismatches, counts, tolerance, start, route, end)
  }
}

spec fn ticks_along(counts: [Int], route: [Size]) -> Int {
  last = route.last() else return 0
  ticks_along(counts, route[..route.size - 1]) + (counts.get(last) else 0)
}

// The ticks of the first `count` links come to no more than the sum of their mismatches.
proof fn ticks_fit(mismatches: [F64], counts: [Int], tolerance: F64, count: Int) {
  require is_practical(tolerance), 0 <= count <= mismatches.size, counts.size == mismatches.size
  require every at in 0..counts.size {
    not mismatches[at] < 0.0 and counts[at] == ticks(mismatches[at], tolerance)
  }

  require total_of(mismatches, count) <= tolerance

  claim every at in 0..count { 0.0 <= mismatches[at] <= tolerance }
  claim in_heads(counts[..count].sum(), tolerance) <= total_of(mismatches, count)

  if count > 0 {
    total_is_not_negative(mismatches, count - 1)
    spec before = total_of(mismatches, count - 1)
    prove 0.0 <= before <= tolerance and 0.0 <= mismatches[count - 1] <= tolerance
    ticks_fit(mismatches, counts, tolerance, count - 1)
    prove counts[..count].sum() == counts[..count - 1].sum() + counts[count - 1]
    one_more_mismatch(before, mismatches[count - 1], counts[..count - 1].sum(), tolerance)
  }
}

proof fn total_is_not_negative(mismatches: [F64], count: Int) {
  require every mismatch in mismatches { not mismatch < 0.0 }

  claim not total_of(mismatches, count) < 0.0

  if count > 0 { total_is_not_negative(mismatches, count - 1) }
}

// A route that repeats no link has no more ticks than all the links together.
proof fn route_within_all(counts: [Int], route: [Size]) {
  require has_no_repeats(route), every count in counts { count >= 0 }
  decreases route.size

  claim 0 <= ticks_along(counts, route) <= counts.sum()

  if route.last() is some(last) {
    spec rest = route[..route.size - 1]
    if last < counts.size {
      route_within_all(counts.with_item_at(last, 0), rest)
    } else {
      route_within_all(counts, rest)
    }
  }
}

// The walker is never further from a node's head than the ticks of the links so far.
proof fn walk(
  links: [Link],
  flows: [F64],
  heads: [F64],
  mismatches: [F64],
  counts: [Int],
  tolerance: F64,
  start: Int,
  route: [Size],
  end: Int,
) {
  require is_practical(tolerance), are_mismatches(links, flows, heads, mismatches, tolerance)
  require counts.size == mismatches.size
  require every at in 0..counts.size {
    0.0 <= mismatches[at] <= tolerance and counts[at] == ticks(mismatches[at], tolerance)
  }

  require 0 <= start < heads.size, 0 <= end < heads.size, is_route(links, start, route, end)
  require route.size > 0, in_heads(ticks_along(counts, route), tolerance) <= tolerance

  claim (heads[end] - head_left(links, flows, heads[start], route, end)).abs()
    <= in_heads(ticks_along(counts, route), tolerance)

  if route.last() is some(last) {
    spec rest = route[..route.size - 1]
    spec link = links[last]
    spec count = ticks_along(counts, rest)
    fewer_ticks(count, ticks_along(counts, route), tolerance)
    if rest.size > 0 {
      walk(links, flows, heads, mismatches, counts, tolerance, start, rest, far_end(link, end))
    }

    spec head = head_left(links, flows, heads[start], rest, far_end(link, end))
    cross_link(
      head,
      heads[link.from],
      heads[link.to],
      head_lost(link, flows[last]),
      mismatches[last],
      count,
      tolerance,
    )
  }
}

// The rest is arithmetic.

proof fn fewer_ticks(fewer: Int, count: Int, tolerance: F64) {
  require is_practical(tolerance), 0 <= fewer <= count, in_heads(count, tolerance) <= tolerance

  claim 0.0 <= in_heads(fewer, tolerance) <= tolerance
}

proof fn one_more_mismatch(total: F64, mismatch: F64, count: Int, tolerance: F64) {
  require is_practical(tolerance), 0.0 <= total <= tolerance, 0.0 <= mismatch <= tolerance
  require in_heads(count, tolerance) <= total

  claim in_heads(count + ticks(mismatch, tolerance), tolerance) <= total + mismatch

  prove 0 <= count <= 2_000_000_000_000_000
}

// Crossing a link, either way, adds no more than its ticks to the walker's distance.
proof fn cross_link(
  head: F64,
  from: F64,
  to: F64,
  loss: F64,
  mismatch: F64,
  count: Int,
  tolerance: F64,
) {
  require is_practical(tolerance),
    0.0 <= mismatch <= tolerance,
    covers(mismatch, from, to, loss, tolerance)
  require 0.0 <= in_heads(count, tolerance) <= tolerance

  spec before = in_heads(count, tolerance)
  spec after = in_heads(count + ticks(mismatch, tolerance), tolerance)
  claim from - from == 0.0 and to - to == 0.0
  claim if (from - head).abs() <= before { (to - (head - loss)).abs() <= after }
  claim if (to - head).abs() <= before { (from - (head + loss)).abs() <= after }

  spec gap = (from - to - loss).abs()
  spec bulk = from.abs() + to.abs() + loss.abs()
  prove gap + 2.0 * F64.epsilon() * bulk + tolerance * summing_share <= mismatch by {
    unfold covers(mismatch, from, to, loss, tolerance)
  }

  prove 0.0 <= gap <= tolerance and 0.0 <= bulk <= 1e22
  enough_ticks(gap, bulk, mismatch, count, tolerance)
  spec size = largest(bulk, tolerance)
  none_is_larger(head, from, to, loss, bulk, tolerance)
  if (from - head).abs() <= before {
    downstream(head, from, to, loss, before, gap, size, tolerance)
  }

  if (to - head).abs() <= before { upstream(head, from, to, loss, before, gap, size, tolerance) }
}

// Two heads and the loss between them nearly cancel, so none is much over half of their bulk.
spec fn largest(bulk: F64, tolerance: F64) -> F64 { 0.52 * bulk + 2.0 * tolerance }

proof fn none_is_larger(head: F64, from: F64, to: F64, loss: F64, bulk: F64, tolerance: F64) {
  require is_practical(tolerance), 0.0 <= bulk <= 1e22
  require from.abs() + to.abs() + loss.abs() <= bulk, (from - to - loss).abs() <= tolerance

  spec size = largest(bulk, tolerance)
  claim 0.0 <= size <= 1e22, from.abs() <= size, to.abs() <= size, loss.abs() <= size
  claim if (from - head).abs() <= tolerance or (to - head).abs() <= tolerance { head.abs() <= size }

  prove from.abs() <= 1e22 and to.abs() <= 1e22 and loss.abs() <= 1e22
  prove from.abs() <= 0.51 * bulk + 0.6 * tolerance
  prove to.abs() <= 0.51 * bulk + 0.6 * tolerance
  prove if (from - head).abs() <= tolerance or (to - head).abs() <= tolerance { head.abs() <= 2e22 }
}

// The walker's distance after a link, where no head or loss is over `size`.
spec fn at_worst(before: F64, gap: F64, size: F64, tolerance: F64) -> F64 {
  before + gap + 8e-16 * size + 4e-15 * tolerance
}

proof fn enough_ticks(gap: F64, bulk: F64, mismatch: F64, count: Int, tolerance: F64) {
  require is_practical(tolerance), 0.0 <= mismatch <= tolerance
  require 0.0 <= gap <= tolerance, 0.0 <= bulk <= 1e22
  require gap + 2.0 * F64.epsilon() * bulk + tolerance * summing_share <= mismatch
  require 0.0 <= in_heads(count, tolerance) <= tolerance

  claim at_worst(in_heads(count, tolerance), gap, largest(bulk, tolerance), tolerance)
    <= in_heads(count + ticks(mismatch, tolerance), tolerance)

  prove mismatch <= F64(ticks(mismatch, tolerance)) * (tolerance * 1e-15) + tolerance * 6e-15
}

proof fn downstream(
  head: F64,
  from: F64,
  to: F64,
  loss: F64,
  before: F64,
  gap: F64,
  size: F64,
  tolerance: F64,
) {
  require is_practical(tolerance), 0.0 <= before <= tolerance, 0.0 <= gap <= tolerance
  require 0.0 <= size <= 1e22, from.abs() <= size, to.abs() <= size, loss.abs() <= size
  require head.abs() <= size, (from - head).abs() <= before, (from - to - loss).abs() <= gap

  claim (to - (head - loss)).abs() <= at_worst(before, gap, size, tolerance) by {
    cases from - head >= 0.0
    cases from - to - loss >= 0.0
  }
}

proof fn upstream(
  head: F64,
  from: F64,
  to: F64,
  loss: F64,
  before: F64,
  gap: F64,
  size: F64,
  tolerance: F64,
) {
  require is_practical(tolerance), 0.0 <= before <= tolerance, 0.0 <= gap <= tolerance
  require 0.0 <= size <= 1e22, from.abs() <= size, to.abs() <= size, loss.abs() <= size
  require head.abs() <= size, (to - head).abs() <= before, (from - to - loss).abs() <= gap

  claim (from - (head + loss)).abs() <= at_worst(before, gap, size, tolerance) by {
    cases to - head >= 0.0
    cases from - to - loss >= 0.0
  }
}
