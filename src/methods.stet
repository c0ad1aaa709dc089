// All that differs between the attempts at a scenario. `solver.solve` makes them in this order, and
// only goes on to the next if it has to.
//
// - The hasty one is for tables that don't fall all along, where a run can crawl for all its
//   iterations and get nowhere. It drops such runs, and takes every shortcut.
// - The patient one is the usual one. It's slower on such tables, but may get through where the
//   hasty one doesn't, and always ends with flows to judge.
// - The cautious one is for when the patient one's first guess was wildly off, so it makes none
//   where it can do without.
import ./tables { Shape }

// To find which pumps stop, a search may first scout a stand-in for the network.
// - `resumes_scouting`: each of those trials descends from the flows of the last, which is quicker
//   than starting afresh.
// - `may_give_up`: the attempt ends if the stand-in's loops don't close. Without a sound guide, it
//   might settle for an answer that isn't the preferred one.
pub table Method | resumes_scouting: Bool | may_give_up: Bool {
  hasty          | true                   | true
  patient        | false                  | false
  cautious       | false                  | true
}

// Where the first run on a network starts.
pub type FirstStart =
  | guess  // At the flows that it would have if each loss were a straight line.
  | rest   // Where a descent from no flow ends.

// What a run does once it crawls. progress.stet says when that is.
pub type IfCrawling = go_on | stop

// Where a second run starts, if the first deserves one.
pub type SecondStart =
  | slide    // Where a slide from the first guess ends.
  | descent  // Where a descent from the first run's flows ends.

pub data Tactic { first: FirstStart, if_crawling: IfCrawling, second: SecondStart? }

fn Tactic.new(first: FirstStart, if_crawling: IfCrawling, second: SecondStart?) -> Tactic {
  Tactic { first, if_crawling, second }
}

// Returns how the method runs a network. Its shape changes as pumps stop, or get stand-ins.
//
// A descent is no use on a table that begins level or has a hump, since the pump may run backward
// without end. Sliding off a hump would mostly end that way too, which is less use than a failure.
pub table Method.tactic(self, shape: Shape) -> Tactic {
  :hasty    | :falling                 => Tactic(:guess, :go_on, :slide)
  :hasty    | :level_later             => Tactic(:guess, :stop, :descent)
  :hasty    | :begins_level or :humped => Tactic(:guess, :stop, none)
  :patient  | :humped                  => Tactic(:guess, :go_on, none)
  :patient  | _                        => Tactic(:guess, :go_on, :slide)
  :cautious | :falling or :level_later => Tactic(:rest, :stop, none)
  :cautious | :begins_level or :humped => Tactic(:guess, :stop, none)
}
