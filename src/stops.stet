// Chooses which pumps stop.
//
// This is an active-set method. Each trial solves the network with some pumps stopped. Pumps that
// ran backward are then stopped too, and once none does, those that could make their lifts are
// started again. It never stops so many that a section is cut off, or a demand can't be met.
import graph
import ./laws { differ_only_in_stops }
import ./network { Network }
import ./newton { Run, Runner }
import ./starts
import ./tables { is_short_of_hump }
import ./tree { Tree }
import ./zones { Passage, Zones }

// A run on `network`, which says which pumps were stopped for it.
pub data Trial { network: Network, tree: Tree, run: Run }

pub spec fn Trial.is_of(self, network: Network, max_iterations: Size) -> Bool {
  differ_only_in_stops(network, @network)
    and @tree.fits(@network)
    and @run.is_damped(@network, @tree, max_iterations)
}

pub fn Trial.count_short_of_humps(self) -> Size {
  @network.links_where(at => is_short_of_hump(@network.links[at], @run.flows[at])).size
}

// It `is_scouting` while it works on a stand-in, whose trials are never reported.
pub data Search { runner: Runner, head_tolerance: F64, is_scouting: Bool = false }

// A stopped pump is started if its lift is short by this share of the head tolerance. That's far
// more than a run's own error, and leaves room for the shortfalls of many pumps.
const restart_share = 1e-4

// Goes on from the trial with every pump running, and returns the one that it ends with. Whether
// that's good enough is for the caller to judge. Only a patient search always ends with one.
pub fn Search.choose_stops(self, network: Network, take all_running: Trial) -> Trial? {
  proved require all_running.is_of(network, @runner.max_iterations)
  claim if result is some(trial) { trial.is_of(network, @runner.max_iterations) }
  claim if @runner.method == :patient { result is not none }

  if not tables.shape_of(network).needs_stand_in() { return @settle(network, all_running) }

  // A table that has a hump or begins level can mislead the search, so a stand-in goes first.
  scout = Search { ..self, is_scouting: true }
  var is_capped = List.filled(network.links.size, false), is_stopped = copy is_capped
  var last: List<F64>? = none
  loop {
    stand_in = tables.stand_in(network, is_capped)
    guide = scout.settle(stand_in, scout.try_with(stand_in, is_stopped, last: last))
    last = guide.run.flows
    if @runner.method.may_give_up and not @has_closed(guide) { return none }
    is_stopped = guide.network.links.map(link => link.is_stopped())
    best = network.without_backflow(guide.run.flows)
    trial = @settle(network, @try_with(network, is_stopped, best), best)
    if @has_closed(trial) and @able_to_lift(trial).is_empty() { return trial }

    // The stand-in let these pumps give their peak heads at flows where they can't.
    short = network.links_where(at => {
      not is_capped[at] and not is_stopped[at] and is_short_of_hump(network.links[at], best[at])
    })

    if short.is_empty() { return trial }
    for at in short { is_capped[at] = true }
  }
}

fn Search.has_closed(self, trial: Trial) -> Bool { trial.run.last_error() <= @head_tolerance }

// `best` has the best flows so far that meet the demands with every pump forward. Each trial only
// draws them toward its own, so they never get worse, and without humps they end at the answer.
fn Search.settle(self, network: Network, take first: Trial, take best: List<F64>? = none) -> Trial {
  proved require first.is_of(network, @runner.max_iterations)
  claim result.is_of(network, @runner.max_iterations)

  zones = Zones.of(network)
  var trial = first, seen = Set<List<Size>>()
  var is_stopped = trial.network.links.map(link => link.is_stopped())
  loop {
    var forward = best else @forward_flows(zones, trial)
    var changes = advance(edit forward, zones, trial)
    if best is not none or changes.is_empty() { best = forward }
    if changes.is_empty() {
      // A failed run's lifts mean nothing, and meeting the same stops again is going in circles.
      if not @has_closed(trial) { return trial }
      if not seen.add(trial.network.stopped_pumps()) { return trial }
      changes = @able_to_lift(trial)
      if changes.is_empty() { return trial }
    }

    for at in changes { is_stopped[at] = not is_stopped[at] }
    trial = @try_with(network, is_stopped, best, trial.run.flows)
  }
}

// Starts afresh, as if the stopped pumps were closed valves. If that fails, or a hump may have led
// it astray, it also tries from the `best` flows. A scout that resumes descends from the `last`
// flows before it does either.
fn Search.try_with(
  self,
  network: Network,
  is_stopped: [Bool],
  best: List<F64>? = none,
  last: List<F64>? = none,
) -> Trial {
  claim result.is_of(network, @runner.max_iterations)

  stopped = network.with_stops(is_stopped)
  tree = Tree.span(stopped) catch _ { panic("no pump is stopped that would cut a section off") }
  if @is_scouting and @runner.method.resumes_scouting {
    descent = @runner.iterate_after(:descent, stopped, tree, last)
    descended = Trial { network: stopped, tree, run: descent }
    if @has_closed(descended) { return descended }
  }

  run = starts.find_flows(@runner, stopped, tree)
  fresh = Trial { network: stopped, tree, run }
  var start = best else return fresh
  if @has_closed(fresh) and fresh.count_short_of_humps() == 0 { return fresh }

  // No step would change these, and the report says that they carry nothing.
  for chord in tree.chords {
    if stopped.links[chord].resistance() == 0.0 { start[chord] = 0.0 }
  }

  second = @runner.iterate(stopped, tree, start)
  resumed = Trial { network: stopped, tree, run: second }
  if @faults(resumed) < @faults(fresh) { resumed } else { fresh }
}

// Ranks trials that have the same stops, with the best first.
fn Search.faults(self, trial: Trial) -> (Bool, Size, Size) {
  (not @has_closed(trial), trial.count_short_of_humps(), trial.backward_pumps().size)
}

// Returns forward flows for the running pumps that meet the demands. They spare the pumps that ran
// backward wherever they can, so that many of those can be stopped at once.
fn Search.forward_flows(self, zones: Zones, trial: Trial) -> List<F64> {
  var routing = zones.idle(trial.network, @runner.demands)
  var passages: List<Passage> =
    trial.network.links.map(link => if link.is_open() { :one_way } else { :shut })
  for passage in [Passage.shut, Passage.one_way] {
    for at in trial.backward_pumps() { passages[at] = passage }
    zones.route(edit routing, passages)
  }

  routing.flows
}

fn Trial.backward_pumps(self) -> List<Size> {
  @network.links_where(at => @network.links[at].kind is :pump(_) and @run.flows[at] < 0.0)
}

// Moves the `forward` flows toward the trial's, until a pump would have to run backward. Returns
// the pumps that are in the way. Both sets of flows meet the demands, so all those between them do,
// and the demands can still be met with these pumps stopped.
fn advance(edit forward: List<F64>, zones: Zones, trial: Trial) -> List<Size> {
  flows = trial.run.flows
  var backward = trial.backward_pumps().map(at => (at, forward[at] / (forward[at] - flows[at])))
  backward.sort_by(((_, share)) => -share)

  // A pump that's the only way to a zone has to stay, and is only backward by a rounding error.
  var is_joining = trial.network.links.map(link => link.is_open())
  for (at, _) in backward { is_joining[at] = false }
  var groups = graph.UnionFind.new(), spare = List<(Size, F64)>()
  for crossing in zones.crossings {
    if is_joining[crossing.link] { _ = groups.union(crossing.from, crossing.to) }
  }

  for (at, share) in backward {
    link = trial.network.links[at]
    if not groups.union(zones.zone_of[link.from], zones.zone_of[link.to]) {
      spare.push((at, share))
    }
  }

  reach = spare.last()?.1 else 1.0
  in_the_way = spare.filter(((_, share)) => not share > reach).map(((at, _)) => at)
  for at, flow in flows { forward[at] += reach * (flow - forward[at]) }
  for at in in_the_way { forward[at] = 0.0 }
  forward = trial.network.without_backflow(forward)
  in_the_way
}

fn Search.able_to_lift(self, trial: Trial) -> List<Size> {
  proved require trial.tree.fits(trial.network)

  network = trial.network
  heads = trial.tree.heads(network, network.head_losses(trial.run.flows))
  network.links_where(at => {
    link = network.links[at]
    link.kind is :stopped_pump(pump)
      and pump.shutoff_head() - (heads[link.to] - heads[link.from])
        > @head_tolerance * restart_share
  })
}
