// Makes random networks backward from an answer: the heads come first, then links that fit them,
// and last the demands that balance their flows.
import random
import ./network { PumpPoint }

// `heads` has each junction's head, in the order of the file, which has them before the reservoirs.
// `stopped` has the names of the pumps that can't make their lifts.
pub data Known { file: Text, heads: List<F64>, stopped: List<Text> }

// A humped table rises to a peak before it falls, and its pump works beyond the peak. A stepped one
// is level in about half of its segments.
pub type Pumps = falling | humped | stepped

type Builder {
  rng: random.Rng,
  heads: List<F64> = [],
  demands: List<F64> = [],
  lines: List<Text> = [],
  stopped: List<Text> = [],
}

pub fn build(seed: Int, junction_count: Int, pumps: Pumps) -> Known {
  var builder = Builder { rng: random.new(seed) }
  for _ in 0..junction_count { builder.add_junction() }
  for _ in 0..builder.rng.below(junction_count) { builder.add_loop() }
  for _ in 0..builder.rng.between(0, 2) { builder.add_tower() }
  for _ in 0..builder.rng.between(1, 4) { builder.add_station(pumps) }
  builder.finish()
}

// Here most links are pumps, which point either way, and about half of those are stopped. Pumps
// that run join all the junctions to a well, so their heads aren't left open.
pub fn build_with_stops(seed: Int, junction_count: Int, pumps: Pumps) -> Known {
  var builder = Builder { rng: random.new(seed) }
  for at in 0..junction_count {
    builder.heads.push(builder.random_head())
    builder.demands.push(0.0)
    if at > 0 {
      builder.add_booster(at, builder.rng.below(at), pumps, is_stopped: false)
    }
  }

  builder.add_station(pumps)
  for _ in 0..builder.rng.below(3 * junction_count) {
    (from, to) = (builder.rng.below(junction_count), builder.rng.below(junction_count))
    if from != to {
      builder.add_booster(from, to, pumps, is_stopped: builder.rng.chance(0.7))
    }
  }

  for _ in 0..builder.rng.below(junction_count) { builder.add_loop() }
  builder.finish()
}

fn Builder.finish(self) -> Known {
  junctions = List.filled_by(@heads.size, at => "junction J{at} 0 {@demands[at]}")
  Known { file: (junctions + @lines).join("\n"), heads: @heads, stopped: @stopped }
}

fn Builder.random_head(edit self) -> F64 { 50.0 + 20.0 * @rng.float() }

fn Builder.add_junction(edit self) {
  at = @heads.size
  head = @random_head()
  @heads.push(head)
  @demands.push(0.0)
  if at > 0 { @join(at, @rng.below(at)) }
}

fn Builder.add_loop(edit self) {
  from = @rng.below(@heads.size)
  to = @rng.below(@heads.size)
  if from != to { @join(from, to) }
}

fn Builder.join(edit self, from: Int, to: Int) {
  flow = @add_pipe("J{from}", @heads[from], to)
  @demands[from] -= flow
}

fn Builder.add_tower(edit self) {
  level = @random_head()
  tower = @add_reservoir(level)
  _ = @add_pipe(tower, level, @rng.below(@heads.size))
}

fn Builder.add_reservoir(edit self, level: F64) -> Text {
  name = "R{@lines.size}"
  @lines.push("reservoir {name} {level}")
  name
}

// Returns the pipe's flow.
fn Builder.add_pipe(edit self, from: Str, from_head: F64, to: Int) -> F64 {
  drop = from_head - @heads[to]
  flow = 10.0.pow(3.0 * @rng.float() - 1.0).copysign(drop)
  exponent = if @rng.chance(0.5) { 1.852 } else { 2.0 }
  @lines.push("pipe P{@lines.size} {from} J{to} {drop.abs() / flow.abs().pow(exponent)} {exponent}")
  @demands[to] += flow
  flow
}

// Adds a well, and up to three like pumps that lift from it side by side.
fn Builder.add_station(edit self, pumps: Pumps) {
  points = @random_table(pumps)
  duty = @random_duty(points, pumps)
  to = @rng.below(@heads.size)
  well = @add_reservoir(@heads[to] - duty.head)
  for _ in 0..@rng.between(1, 3) {
    @lines.push("pump U{@lines.size} {well} J{to} {curve(points, 0.0)}")
    @demands[to] += duty.flow
  }
}

// Adds a pump between two junctions, either way around, and shifts its table to suit their heads.
fn Builder.add_booster(edit self, a: Int, b: Int, pumps: Pumps, is_stopped: Bool) {
  (from, to) = if @rng.chance(0.5) { (a, b) } else { (b, a) }
  points = @random_table(pumps)
  name = "U{@lines.size}"
  var duty = @random_duty(points, pumps)
  if is_stopped {
    peak = points[if pumps == :humped { 2 } else { 0 }].head
    duty = PumpPoint { flow: 0.0, head: peak + [0.01, 1.0, 30.0][@rng.below(3)] }
    @stopped.push(name)
  }

  @lines.push("pump {name} J{from} J{to} {curve(points, @heads[to] - @heads[from] - duty.head)}")
  @demands[from] -= duty.flow
  @demands[to] += duty.flow
}

fn curve(points: [PumpPoint], shift: F64) -> Text {
  points.map(point => "{point.flow}:{point.head + shift}").join(" ")
}

// Returns a point on the table for its pump to work at.
fn Builder.random_duty(edit self, points: [PumpPoint], pumps: Pumps) -> PumpPoint {
  segment = @rng.between(if pumps == :humped { 2 } else { 0 }, points.size - 2)
  (left, right) = (points[segment], points[segment + 1])
  share = @rng.float()
  PumpPoint {
    flow: left.flow + share * (right.flow - left.flow),
    head: left.head + share * (right.head - left.head),
  }
}

fn Builder.random_table(edit self, pumps: Pumps) -> List<PumpPoint> {
  var point = PumpPoint { flow: 0.0, head: F64(@rng.between(40, 90)) }
  var points: List<PumpPoint> = [point]
  for at in 0..5 {
    change = 0.2 + 3.0 * @rng.float()
    point.flow += [1.0, 10.0, 30.0][@rng.below(3)]
    point.head += match pumps {
      :humped if at < 2 => change
      :stepped if @rng.chance(0.5) => 0.0
      else => -change * F64(at + 1)
    }

    points.push(point)
  }

  points
}
