// Damped Newton iteration on the flows in the chords.
//
// The tree balances every junction at every stage, so all that's left to remove is the head by
// which each chord's loop misses. The sum of those misses is the "error".
import math
import ./laws { are_losses, stay_dry }
import ./linear { Plan }
import ./methods { Method }
import ./network { Link, Network }
import ./progress
import ./tables
import ./tree { Tree }

// Makes the runs of one attempt. Each run, and each search for a start, aims at an error of
// `target`, and takes at most `max_iterations` steps or moves.
pub data Runner {
  plan: read Plan,
  demands: [F64],
  target: F64,
  max_iterations: Size,
  method: Method,
}

// `length` is the share of the full Newton step that was taken, and `error` is what it left.
pub data Step { length: F64, error: F64 }

pub data Run {
  flows: List<F64>,
  first_error: F64,
  steps: List<Step>,
  ending: Ending,
  // Where the first guess stood, and then each step.
  trail: ProofOnly<List<Stage>>,
}

pub spec data Stage { flows: List<F64>, losses: List<F64>, heads: List<F64> }
pub type Ending = settled | stalled | out_of_iterations

// A step is halved at most this often. By then it's lost in the rounding of the full step.
const max_halvings = 53

// Iterates until the error is negligible. Whether the result is good enough is for the caller to
// judge. With no flows to `start` from, it guesses.
pub fn Runner.iterate(self, network: Network, tree: Tree, start: List<F64>? = none) -> Run {
  proved require tree.fits(network)
  claim result.is_damped(network, tree, @max_iterations)

  tactic = @method.tactic(tables.shape_of(network))
  problem = @problem(network, tree)
  var current = problem.starting_at(start)
  var steps = List<Step>()
  first_error = current.error
  var ending = Ending.settled
  spec var trail: List<Stage> = [current.stage]
  while not current.error <= @negligible(current) {
    invariant identical(current.error, error_before(first_error, steps, steps.size))

    // The trail ends at the current flows.
    invariant trail.size == steps.size + 1 and identical(trail[steps.size].flows, current.flows)

    if steps.size >= @max_iterations {
      ending = :out_of_iterations
      break
    }

    if tactic.if_crawling == :stop and progress.is_crawling(first_error, steps) {
      ending = :stalled
      break
    }

    some((length, next)) = problem.damped_step(current) else {
      ending = :stalled
      break
    }

    steps.push(Step { length, error: next.error })
    spec trail = trail + [next.stage]
    current = next
  }

  Run { flows: current.flows, first_error, steps, ending, trail: proof_only(trail) }
}

// The two ways to move in a search for a start.
pub type Move =
  // Follows the true slopes, and finds just where the flows come to rest. That gets around the
  // corners of pump tables, but works out the heads over fifty times for each move.
  | slide
  // Follows slopes that a link with next to none can't throw off, and only comes near to rest.
  | descent

// Searches for better flows than these, or than a guess if none, and makes a run from those.
//
// Each move goes along a Newton step for as long as the heads push the flows that way, even if the
// error rises on the way. If no pump's head rises with its flow, such moves can only come to rest
// at the answer.
pub fn Runner.iterate_after(
  self,
  move: Move,
  network: Network,
  tree: Tree,
  flows: List<F64>?,
) -> Run {
  proved require tree.fits(network)
  claim result.is_damped(network, tree, @max_iterations)

  problem = @problem(network, tree)
  var current = problem.starting_at(flows)
  for _ in 0..@max_iterations {
    before = current.error
    current = match move {
      :slide => problem.slide(current)
      :descent if before <= @negligible(current) => break
      :descent => problem.descend(current)
    }

    if not (current.error - before).abs() > @negligible(current) { break }
  }

  @iterate(network, tree, current.flows)
}

// Returns the error that's small enough: the target, or more if rounding alone could leave more.
fn Runner.negligible(self, estimate: Estimate) -> F64 { max(@target, estimate.noise) }

fn Runner.problem(self, network: Network, tree: Tree) -> Problem {
  proved require tree.fits(network)

  Problem { network, tree, demands: @demands, plan: @plan }
}

// A plan depends only on the links' ends, so one serves for any tables and any stopped pumps.
pub fn plan_for(network: Network) -> Plan {
  Plan.new(
    network.nodes.map(node => node.is_reservoir()),
    network.links.map(link => (link.from, link.to)),
  )
}

pub fn Run.last_error(self) -> F64 { @steps.last()?.error else @first_error }

// No step makes the error worse. Each of those errors is the sum of the loops' misses for the flows
// at that stage, and the last of those flows are the answer.
pub spec fn Run.is_damped(self, network: Network, tree: Tree, max_iterations: Size) -> Bool {
  is_falling(@first_error, @steps)
    and @steps.size <= max_iterations
    and @trail.size == @steps.size + 1
    and (every at in 0..@trail.size {
      has_error(network, tree, @trail[at], error_before(@first_error, @steps, at))
    })
    and identical(@flows, @trail[@steps.size].flows)
    and stay_dry(network, @flows)
}

pub spec fn is_falling(first_error: F64, steps: [Step]) -> Bool {
  every at in 0..steps.size { steps[at].error < error_before(first_error, steps, at) }
}

pub spec fn error_before(first_error: F64, steps: [Step], at: Int) -> F64 {
  if 0 < at <= steps.size { steps[at - 1].error } else { first_error }
}

// The stage's losses follow from its flows, its heads follow from those along the tree, and `error`
// is the sum of what's left over in each chord's loop.
pub spec fn has_error(network: Network, tree: Tree, stage: Stage, error: F64) -> Bool {
  are_losses(network, stage.flows, stage.losses)
    and tree.follows(network, stage.losses, stage.heads)
    and identical(error, total_miss(network.links, tree.chords, stage, tree.chords.size))
}

// The sum of the first `count` chords' misses.
spec fn total_miss(links: [Link], chords: [Size], stage: Stage, count: Int) -> F64 {
  if count <= 0 or count > chords.size { return 0.0 }
  chord = chords[count - 1]
  if chord >= links.size or chord >= stage.losses.size { return F64.nan() }
  link = links[chord]
  if link.from >= stage.heads.size or link.to >= stage.heads.size { return F64.nan() }
  total_miss(links, chords, stage, count - 1)
    + (stage.heads[link.from] - stage.heads[link.to] - stage.losses[chord]).abs()
}

type Problem { network: read Network, tree: read Tree, demands: [F64], plan: read Plan }
  claim @tree.fits(@network)

// `flows` has an entry for each link, and `misses` has one for each chord. `noise` is the error
// that rounding the heads could cause by itself.
type Estimate {
  flows: List<F64>,
  misses: List<F64>,
  error: F64,
  noise: F64,
  stage: ProofOnly<Stage>,
}

spec fn Problem.is_sound(self, estimate: Estimate) -> Bool {
  identical(estimate.flows, estimate.stage.flows)
    and has_error(@network, @tree, estimate.stage, estimate.error)
    and stay_dry(@network, estimate.flows)
}

// Only the chords' flows are kept, since the tree's follow from them.
fn Problem.starting_at(self, start: List<F64>?) -> Estimate {
  claim @is_sound(result)

  flows = start else return @first_guess()
  @moved(List.filled(@network.links.size, 0.0), @tree.chords.map(chord => flows[chord]), 1.0)
}

// Solves the network as if each link's loss were a straight line. Newton's method can't start from
// no flow, since a pipe has no slope there.
fn Problem.first_guess(self) -> Estimate {
  claim @is_sound(result)

  var flows = List.filled(@network.links.size, 0.0)
  @tree.balance(@network, @demands, edit flows)
  slopes = @network.links.map(link => link.resistance())
  losses =
    List.filled_by(flows.size, at => straight_loss(@network.links[at], slopes[at], flows[at]))
  misses = @misses(@tree.heads(@network, losses), losses)
  @moved(flows, @corrections(misses, slopes), 1.0)
}

// The line goes through the origin for a pipe, and through the end of its table for a pump.
fn straight_loss(link: Link, slope: F64, flow: F64) -> F64 {
  :pump(pump) = link.kind else return slope * flow
  last = pump.points[pump.points.size - 1]
  slope * (flow - last.flow) - last.head
}

// Returns a step that lowers the error, with its length, or none if it can't find one.
fn Problem.damped_step(self, current: Estimate) -> (F64, Estimate)? {
  proved require stay_dry(@network, current.flows)
  claim if result is some((_, next)) { next.error < current.error and @is_sound(next) }

  corrections = @corrections(current.misses, @slopes_at(current.flows))
  if @search_line(current, corrections) is some(step) { return step }

  // Shortened steps can creep up to a corner in a pump's table and never get around it. The slopes
  // from just beyond the corner lead on from there.
  beyond = @moved(current.flows, corrections, 1e-9)
  @search_line(current, @corrections(current.misses, @slopes_at(beyond.flows)))
    else @bisect_line(current, corrections)
}

fn Problem.slopes_at(self, flows: [F64]) -> List<F64> {
  List.filled_by(flows.size, at => usable_slope(@network.links[at], flows[at]))
}

// Halves the step until it lowers the error, and then for as long as that lowers it further. The
// second part stops the flows from swinging to and fro with hardly any gain.
fn Problem.search_line(self, current: Estimate, corrections: [F64]) -> (F64, Estimate)? {
  proved require stay_dry(@network, current.flows)
  claim if result is some((_, next)) { next.error < current.error and @is_sound(next) }

  var best: (F64, Estimate)? = none, lowest = current.error, length = 1.0
  for _ in 0..=max_halvings {
    invariant identical(lowest, current.error) or lowest < current.error

    next = @moved(current.flows, corrections, length)
    if next.error < lowest {
      lowest = next.error
      best = (length, next)
    } else if best is not none {
      break
    }

    length /= 2.0
  }

  best
}

// On a level stretch of a pump's table, a short step changes nothing and a long one overshoots, and
// halving can jump over all that lies between.
fn Problem.bisect_line(self, current: Estimate, corrections: [F64]) -> (F64, Estimate)? {
  proved require stay_dry(@network, current.flows)
  claim if result is some((_, next)) { next.error < current.error and @is_sound(next) }

  length = @resting_length(current, corrections)
  next = @moved(current.flows, corrections, length)
  if next.error < current.error { (length, next) } else { none }
}

// Closes in on the length at which the heads stop pushing the flows onward.
fn Problem.resting_length(self, current: Estimate, corrections: [F64]) -> F64 {
  proved require stay_dry(@network, current.flows)

  var short = 0.0, long = 1.0
  for _ in 0..=max_halvings {
    middle = (short + long) / 2.0
    misses = @moved(copy current.flows, corrections, middle).misses
    if math.dot(corrections, misses) > 0.0 { short = middle } else { long = middle }
  }

  long
}

fn Problem.slide(self, current: Estimate) -> Estimate {
  proved require stay_dry(@network, current.flows)
  claim @is_sound(result)

  corrections = @corrections(current.misses, @slopes_at(current.flows))
  @moved(current.flows, corrections, @resting_length(current, corrections))
}

// Goes along a step until the heads push the flows at most a quarter as hard, either way.
fn Problem.descend(self, current: Estimate) -> Estimate {
  proved require stay_dry(@network, current.flows)
  claim @is_sound(result)

  corrections = @corrections(current.misses, @steepened_slopes(current))
  slight = 0.25 * math.dot(corrections, current.misses)
  var next = @moved(copy current.flows, corrections, 1.0), short = 0.0, long = 1.0, length = 1.0
  for _ in 0..max_halvings {
    push = math.dot(corrections, next.misses)
    if push.abs() <= slight or (length == 1.0 and push > 0.0) { break }
    if push > 0.0 { short = length } else { long = length }
    length = (short + long) / 2.0
    next = @moved(copy current.flows, corrections, length)
  }

  next
}

// A chord's correction is about its miss over its slope. So a slope of this share of the worst miss
// over the largest flow keeps it within a million times that flow. That seldom touches an ordinary
// chord, and the rounding still leaves the other corrections about ten of their sixteen digits.
const min_slope_share = 1e-6

// A chord with next to no slope would get a correction far beyond any real flow, and the rounding
// in that would swamp the others. So each is made steep enough to keep its correction in bounds.
fn Problem.steepened_slopes(self, current: Estimate) -> List<F64> {
  var slopes = @slopes_at(current.flows), worst = 0.0, largest = 0.0
  for miss in current.misses { worst = max(worst, miss.abs()) }
  for flow in current.flows { largest = max(largest, flow.abs()) }
  for at, chord in @tree.chords {
    if slopes[chord] == 0.0 { continue }
    if largest > 0.0 {
      slopes[chord] = max(slopes[chord], min_slope_share * worst / largest)
    }

    // On a level stretch, a pump's own miss moves it by about a quarter of its table.
    link = @network.links[chord]
    :pump(pump) = link.kind else continue
    slopes[chord] =
      max(slopes[chord], min(link.resistance(), 4.0 * current.misses[at].abs() / pump.width()))
  }

  slopes
}

// Returns the slope of the link's loss, kept away from 0 and infinity, which it reaches at zero
// flow or on a level stretch of a pump's table. That only affects the steps, and never the answer.
fn usable_slope(link: Link, flow: F64) -> F64 {
  resistance = link.resistance()
  if resistance == 0.0 { return 0.0 }
  slope = link.loss_slope(flow)

  // With an exponent below 1, the true slope can be far beyond either limit, and then the steps
  // crawl or swing about. It's only out of reach at exactly zero flow.
  if link.kind is :pipe(pipe) and pipe.exponent < 1.0 {
    return if flow == 0.0 { resistance } else { slope }
  }

  if slope.abs() < resistance * 1e-6 { resistance * 1e-6 } else { min(slope, resistance * 1e12) }
}

// Returns the change in each chord's flow that would close every loop, if each link's loss followed
// the given slope. It's solved in terms of the nodes' heads, because that matrix is sparse.
fn Problem.corrections(self, misses: [F64], slopes: [F64]) -> List<F64> {
  var conductances = slopes.map(slope => if slope == 0.0 { 0.0 } else { 1.0 / slope })

  // A link with no resistance holds its ends at the same head, if it's in the tree. If it's a
  // chord, no flow can change its loop's miss, so it's left at zero, as a closed valve is.
  var largest = 1.0
  for conductance in conductances { largest = max(largest, conductance.abs()) }
  for link in @tree.links() {
    if slopes[link] == 0.0 { conductances[link] = largest * 1e20 }
  }

  var supplies = List.filled(@network.nodes.size, 0.0)
  for at, chord in @tree.chords {
    supplies[@network.links[chord].from] -= conductances[chord] * misses[at]
    supplies[@network.links[chord].to] += conductances[chord] * misses[at]
  }

  rises = @plan.solve(conductances, supplies)
  List.filled_by(@tree.chords.size, at => {
    chord = @tree.chords[at]
    link = @network.links[chord]
    conductances[chord] * (rises[link.from] - rises[link.to] + misses[at])
  })
}

fn Problem.moved(self, take flows: List<F64>, corrections: [F64], length: F64) -> Estimate {
  proved require stay_dry(@network, flows)
  claim @is_sound(result)

  for at, chord in @tree.chords { flows[chord] += length * corrections[at] }
  @tree.balance(@network, @demands, edit flows)
  losses = @network.head_losses(flows)
  heads = @tree.heads(@network, losses)
  misses = @misses(heads, losses)
  spec stage = Stage { flows, losses, heads }
  var error = 0.0
  for at, miss in misses {
    invariant identical(error, total_miss(@network.links, @tree.chords, stage, at))

    error += miss.abs()
  }

  noise = 4.0 * F64.epsilon() * math.sum_of(@tree.chords, chord => {
    heads[@network.links[chord].from].abs() + heads[@network.links[chord].to].abs()
  })

  Estimate { flows, misses, error, noise, stage: proof_only(stage) }
}

// Returns the head that's left over in each chord's loop.
fn Problem.misses(self, heads: [F64], losses: [F64]) -> List<F64> {
  @tree.chords.map(chord => {
    link = @network.links[chord]
    heads[link.from] - heads[link.to] - losses[chord]
  })
}
