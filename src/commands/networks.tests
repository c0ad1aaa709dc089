// The networks that several tests of the commands use.
import ../samples { Mix }

pub const town: [u8] = embed "../../examples/town.net"

// Both pipes lose 36, so they carry 6 and 3.
pub const pair = """
  reservoir R 50
  junction A 4 9
  pipe P R A 1 2
  pipe Q A R 4 2
  valve V R A closed
  """

// A town with one loop, and a farm at the end of a lane.
pub const farm_town = """
  reservoir Well 12
  reservoir Tower 58
  junction Works 10 0
  junction Mill 18 12
  junction Square 22 20
  junction School 30 8
  junction Farm 26 4
  junction Barn 31 3
  pump Lift Well Works 0:64 30:59 60:46 80:30
  pipe Main Works Mill 0.0012 1.852
  pipe High Mill Square 0.004 1.852
  pipe Back School Mill 0.004 1.852
  pipe Cross Square School 0.02 1.852
  pipe Riser Tower School 0.03 1.852
  pipe Lane Mill Farm 0.02 1.852
  pipe Track Farm Barn 0.05 1.852
  valve Bypass Works Square closed
  """

// Gate and Foot can only be fed from Low, since Boost leads away from them.
pub const hill_town = """
  reservoir Low 30
  reservoir Tower 70
  junction Gate 5 2
  junction Foot 10 6
  junction Top 45 9
  pipe Feed Low Gate 0.002 2
  pipe Suction Gate Foot 0.004 2
  pump Boost Foot Top 0:55 20:47 40:25
  pipe Riser Tower Top 0.01 2
  """

// The model walks every loop, so random networks have to be small.
pub type JunctionCount = Int where 1 <= it <= 7

// Returns a random network whose scenarios set demands, links and levels.
pub fn file_with_settings(seed: Int, size: Int, mix: Mix) -> Text {
  samples.with_settings(
    samples.with_scenarios(samples.random_network(seed, size, mix), seed, size),
    seed,
  )
}
