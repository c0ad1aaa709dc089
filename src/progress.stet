// Three questions about a run that's going badly. Each is asked at a different time, and decides
// something different: whether to stop this run, to make a second run, or to make a whole new
// attempt.
import math
import ./newton { Run, Step }

// A poor step leaves more than this share of the error. Near an answer, a step leaves far less.
const poor_share = 0.9

// Asked before each step, of the last three. One or two poor steps are common at a table's corner.
pub fn is_crawling(first_error: F64, steps: [Step]) -> Bool {
  if steps.size < 3 { return false }
  var before = if steps.size > 3 { steps[steps.size - 4].error } else { first_error }
  for step in steps.last_items(3) {
    if not step.error > poor_share * before { return false }
    before = step.error
  }

  true
}

// Asked when a run ends, before it's judged. The run with the lower error is kept, so one that has
// settled can't be bettered. One that's out of iterations is left alone unless its steps were poor
// on average, since `--max-iterations` has just cut it short.
pub fn deserves_second_run(run: Run) -> Bool {
  match run.ending {
    :settled => false
    :stalled => true
    :out_of_iterations => run.last_error() > run.first_error * poor_share.pow(F64(run.steps.size))
  }
}

// Only reservoirs and pumps can drive a flow above the sum of the demands, and seldom by this
// factor, while one that's too large to balance is commonly millions of times above it. The figure
// needn't be exact, since a false alarm only costs an attempt.
const max_plausible_ratio = 1e3

// Asked of a run that has been judged, and has failed. A wild first guess leaves so large an error
// that the steps look good on average, so here just the last of them count.
pub fn suggests_wild_guess(run: Run, demands: [F64]) -> Bool {
  match run.ending {
    :stalled => true
    :out_of_iterations => is_crawling(run.first_error, run.steps)

    // A loop that loses next to nothing can close with a flow that's too large to balance.
    :settled => {
      plausible = max_plausible_ratio * math.sum_of(demands, demand => demand.abs())
      run.flows.any(flow => not flow.abs() <= plausible)
    }
  }
}
