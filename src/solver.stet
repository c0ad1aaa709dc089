// Solves one scenario, and judges the flows as they'll be printed.
import ./audit {
  Audit, Tolerances, gaps_sum_within, is_practical, junctions_balance, routes_close, stops_are_held,
}
import ./backflow
import ./decimals { Places }
import ./laws { run_forward, stay_dry }
import ./linear { Plan }
import ./methods { Method }
import ./network { Network }
import ./newton { Runner }
import ./offenders { Offenders }
import ./progress
import ./starts
import ./stops { Search, Trial }
import ./tables
import ./tree { Tree }

pub data Settings { tolerances: Tolerances, max_iterations: Size, flow_places: Places? = none }
pub data Outcome { trial: Trial, verdict: Verdict }

pub type Verdict =
  | converged(Solution)
  | failed(Offenders)
  // Water would have to run backward through these pumps, or else this much demand goes short.
  | blocked(pumps: List<Size>, shortfall: F64, Offenders)

// Only `solve` can make one of these.
pub type Solution {
  pub readonly printed_flows: List<Text>,
  pub readonly printed_zero: Text,  // No flow, to the same decimal place as those.
  pub readonly flows: List<F64>,
  pub readonly heads: List<F64>,
  pub readonly audit: Audit,
}

pub data JunctionPressure { node: Size, pressure: F64 }

// This leaves out the junctions that aren't fed, whose heads are no real water's.
pub fn Solution.pressures(self, network: Network, is_fed: [Bool]) -> List<JunctionPressure> {
  claim every entry in result { is_fed.get(entry.node) == true }

  var pressures = List<JunctionPressure>()
  for at, node in network.nodes {
    :junction(elevation) = node.kind else continue
    if is_fed[at] {
      pressures.push(JunctionPressure { node: at, pressure: @heads[at] - elevation })
    }
  }

  pressures
}

pub spec fn is_solved(
  network: Network,
  demands: [F64],
  solution: Solution,
  tolerances: Tolerances,
) -> Bool {
  reads_as(solution.printed_flows, solution.flows)
    and junctions_balance(network, demands, solution.flows, tolerances.flow)
    and run_forward(network, solution.flows)
    and stops_are_held(network.links, solution.heads, tolerances.head)
    and gaps_sum_within(network, solution.flows, solution.heads, tolerances.head)
    and if is_practical(tolerances.head) {
      routes_close(network.links, solution.flows, solution.heads, tolerances.head)
    }
}

pub spec fn reads_as(printed: [Text], flows: [F64]) -> Bool {
  printed.size == flows.size and every at in 0..flows.size { printed[at].to_float() == flows[at] }
}

spec fn are_near(heads: [F64], others: [F64], limit: F64) -> Bool {
  heads.size == others.size
    and every at in 0..heads.size { (heads[at] - others[at]).abs() <= limit }
}

// The iteration aims this far below the head tolerance. That costs about one more step, leaves room
// to round the flows, and settles those in loops that lose very little head.
const target_share = 1e-6

// Makes up to three attempts, which methods.stet describes. If they all fail, it returns the
// patient one's failure, since that gave its runs all their iterations.
pub fn solve(network: Network, tree: Tree, demands: [F64], settings: Settings) -> Outcome {
  proved require tree.fits(network)
  claim result.trial.is_of(network, settings.max_iterations)
  claim result.is_fair(demands, settings.tolerances)

  plan = newton.plan_for(network)
  if tables.shape_of(network) != :falling
      and attempt(network, tree, plan, demands, settings, :hasty) is some(quick)
      and quick.verdict is not :failed(_) {
    return quick
  }

  usual = attempt(network, tree, plan, demands, settings, :patient)
    else panic("a patient search ends with a trial")
  if usual.verdict is :failed(_)
      and progress.suggests_wild_guess(usual.trial.run, demands)
      and attempt(network, tree, plan, demands, settings, :cautious) is some(second)
      and second.verdict is :converged(_) {
    return second
  }

  usual
}

// Returns none if the method gave up on choosing which pumps stop.
fn attempt(
  network: Network,
  tree: Tree,
  plan: Plan,
  demands: [F64],
  settings: Settings,
  method: Method,
) -> Outcome? {
  proved require tree.fits(network)
  claim if result is some(outcome) { outcome.trial.is_of(network, settings.max_iterations) }
  claim if result is some(outcome) { outcome.is_fair(demands, settings.tolerances) }
  claim if method == :patient { result is not none }

  Settings { tolerances, max_iterations, flow_places } = settings
  min_places = flow_places else (decimals.places_for(tolerances.flow) + 1)
  target = tolerances.head * target_share
  runner = Runner { plan, demands, target, max_iterations, method }
  run = starts.find_flows(runner, network, tree)
  all_running = conclude(Trial { network, tree, run }, demands, tolerances, min_places)
  has_converged = all_running.verdict is :converged(_)
  short_count = all_running.trial.count_short_of_humps()
  if has_converged and short_count == 0 { return all_running }

  if backflow.find(network, demands, tolerances.flow) is some(found) {
    // No step could help, so the run that's reported takes none.
    guess = Runner { ..runner, max_iterations: 0 }.iterate(network, tree)
    offenders = Offenders.among_junctions(found.imbalances, tolerances.flow)
    return Outcome {
      trial: Trial { network, tree, run: guess },
      verdict: :blocked(found.pumps, found.shortfall, offenders),
    }
  }

  search = Search { runner, head_tolerance: tolerances.head }

  // An answer with every pump running only gives way to one with fewer short of their humps.
  trial = try search.choose_stops(network, all_running.trial)
  searched = conclude(trial, demands, tolerances, min_places)
  is_better =
    searched.verdict is :converged(_) and searched.trial.count_short_of_humps() < short_count
  if is_better or not has_converged { searched } else { all_running }
}

// Whatever places are asked for, it's the same run, with the same stopped pumps, and it converges
// just as it would have.
pub proof fn places_change_no_verdict(
  network: Network,
  tree: Tree,
  demands: [F64],
  settings: Settings,
) {
  require tree.fits(network)

  claim if solve(network, tree, demands, settings) returns asked
      and solve(network, tree, demands, Settings { ..settings, flow_places: none }) returns usual {
    identical(asked.trial, usual.trial)
      and (asked.verdict is :converged(_)) == (usual.verdict is :converged(_))
  }

  if newton.plan_for(network) returns plan {
    places_change_no_attempt(network, tree, plan, demands, settings, :hasty)
    places_change_no_attempt(network, tree, plan, demands, settings, :patient)
    places_change_no_attempt(network, tree, plan, demands, settings, :cautious)
  }
}

proof fn places_change_no_attempt(
  network: Network,
  tree: Tree,
  plan: Plan,
  demands: [F64],
  settings: Settings,
  method: Method,
) {
  require tree.fits(network)

  spec plain = Settings { ..settings, flow_places: none }
  claim if attempt(network, tree, plan, demands, settings, method) returns asked
      and attempt(network, tree, plan, demands, plain, method) returns usual {
    are_alike(asked, usual)
  }
}

spec fn are_alike(asked: Outcome?, usual: Outcome?) -> Bool {
  (some(one), some(other)) = (asked, usual) else return asked is none and usual is none
  identical(one.trial, other.trial)
    and (one.verdict is :converged(_)) == (other.verdict is :converged(_))
    and (one.verdict is :failed(_)) == (other.verdict is :failed(_))
}

// The verdict is true of the network that the trial ran, with its stopped pumps.
spec fn Outcome.is_fair(self, demands: [F64], tolerances: Tolerances) -> Bool {
  Trial { network, tree, run } = @trial
  tree.fits(network) and run.flows.size == network.links.size and match @verdict {
    // Rounding the flows for print moves no head by more than a tenth of the head tolerance.
    :converged(solution) => is_solved(network, demands, solution, tolerances)
      and are_near(
        solution.heads,
        tree.heads(network, network.head_losses(network.without_backflow(run.flows))),
        tolerances.head / 10.0,
      )
    // A failure names at least one offender, and they're the worst for the flows that it ended
    // with.
    :failed(offenders) => (if tolerances.head > 0.0 {
      offenders.junctions.size + offenders.loops.size > 0
    })
      and offenders.are_worst_in(
        audit_flows(network, tree, demands, network.without_backflow(run.flows), tolerances),
        tolerances,
      )
    :blocked(_, _, offenders) => offenders.junctions.size > 0
  }
}

fn conclude(
  take trial: Trial,
  demands: [F64],
  tolerances: Tolerances,
  min_places: Size,
) -> Outcome {
  proved require trial.tree.fits(trial.network), stay_dry(trial.network, trial.run.flows)
  claim identical(result.trial, old trial) and result.is_fair(demands, tolerances)
  claim result.verdict is :converged(_) | :failed(_)

  // The unrounded flows alone decide whether it converges.
  spec own = result.trial
  spec forward = own.network.without_backflow(own.run.flows)
  claim (result.verdict is :converged(_))
    == audit_flows(own.network, own.tree, demands, forward, tolerances).has_passed

  // A pump with no flow can be left running backward by a rounding error. If it's by more than
  // that, this leaves its ends out of balance.
  network = trial.network
  tree = trial.tree
  flows = network.without_backflow(trial.run.flows)
  unrounded = audit_flows(network, tree, demands, flows, tolerances)
  if not unrounded.has_passed {
    return Outcome { verdict: :failed(Offenders.of(network, tree, unrounded, tolerances)), trial }
  }

  // Rounding can undo convergence or move the heads, so flows get as many decimal places as it
  // takes, even if fewer were asked for.
  heads = tree.heads(network, network.head_losses(flows))
  for places in min_places..=decimals.max_places {
    printed = flows.map(flow => decimals.fixed(flow, places))
    zero = decimals.fixed(0.0, places)
    if judge(network, tree, demands, printed, zero, heads, tolerances) is some(solution) {
      return Outcome { trial, verdict: :converged(solution) }
    }
  }

  solution = judge(network, tree, demands, flows.map(flow => "{flow}"), "0", heads, tolerances)
    else panic("a flow that's printed in full reads back the same")
  Outcome { trial, verdict: :converged(solution) }
}

fn audit_flows(
  network: Network,
  tree: Tree,
  demands: [F64],
  flows: [F64],
  tolerances: Tolerances,
) -> Audit {
  proved require tree.fits(network)

  Audit.of(network, demands, flows, tree.heads(network, network.head_losses(flows)), tolerances)
}

// Works everything out again from the printed flows alone. Returns none if they fail the audit, or
// if their heads have strayed from those of the unrounded flows.
fn judge(
  network: Network,
  tree: Tree,
  demands: [F64],
  take printed_flows: List<Text>,
  printed_zero: Str,
  unrounded_heads: [F64],
  tolerances: Tolerances,
) -> Solution? {
  proved require tree.fits(network)
  require unrounded_heads.size == network.nodes.size

  claim if result is some(solution) { is_solved(network, demands, solution, tolerances) }
  claim if result is some(solution) {
    are_near(solution.heads, unrounded_heads, tolerances.head / 10.0)
  }

  var flows = List<F64>()
  for printed in printed_flows { flows.push(try printed.to_float()) }

  heads = tree.heads(network, network.head_losses(flows))
  for at, head in heads {
    if not (head - unrounded_heads[at]).abs() <= tolerances.head / 10.0 { return none }
  }

  audit = Audit.of(network, demands, flows, heads, tolerances)
  if not audit.has_passed { return none }
  Solution { printed_flows, printed_zero, flows, heads, audit }
}
