// Tests the pumps' check valves: which pumps stop, and demands that would run one backward.
import server/scenarios { CommandResult, run_command }
import ../main { with_tool }

// Jockey can only make the lift at the peak, when the demand draws Duty's head down.
const duty_and_jockey = """
  reservoir Well 10
  junction Town 20 10
  pump Duty Well Town 0:60 20:56 40:44 60:24
  pump Jockey Well Town 0:45 5:43 10:38
  scenario peak 4.8
  """

test "a pump that can't make the lift is stopped" with scenarios {
  file = """
    reservoir Well 10
    reservoir Tower 70
    pump Lift Well Tower 0:50 10:49.9 20:40
    """
  with_tool(() => {
    expect run_command("solve -", input: file) == CommandResult {
      stdout: """
        Scenario base converged after 0 iterations. Recomputed from the flows as printed:
          every junction balances to within 0 (tolerance 1e-06)
          every loop and path between reservoirs closes to within 0 (tolerance 0.001)
        Warning: pump Lift is stopped by a lift of 60.000.

        kind  link  from  to          flow  head loss
        pump  Lift  Well  Tower  0.0000000    stopped

        kind       node   elevation  demand    head  pressure
        reservoir  Well           -       -  10.000         -
        reservoir  Tower          -       -  70.000         -

        """,
    }
  })
}

test "a small pump beside a stronger one is stopped" with scenarios {
  with_tool(() => {
    expect run_command("solve -", input: duty_and_jockey) == CommandResult {
      stdout: """
        Scenario base converged after 0 iterations. Recomputed from the flows as printed:
          every junction balances to within 1.78e-14 (tolerance 1e-06)
          every loop and path between reservoirs closes to within 1.78e-13 (tolerance 0.001)
        Warning: pump Jockey is stopped by a lift of 58.000.

        kind  link    from  to          flow  head loss
        pump  Duty    Well  Town  10.0000000    -58.000
        pump  Jockey  Well  Town   0.0000000    stopped

        kind       node  elevation  demand    head  pressure
        reservoir  Well          -       -  10.000         -
        junction   Town         20      10  68.000    48.000

        """,
    }
  })
}

test "each scenario has its own stopped pumps" with scenarios {
  with_tool(() => {
    expect run_command("compare -", input: duty_and_jockey) == CommandResult {
      stdout: """
        Scenario base converged after 0 iterations. Recomputed from the flows as printed:
          every junction balances to within 1.78e-14 (tolerance 1e-06)
          every loop and path between reservoirs closes to within 1.78e-13 (tolerance 0.001)
        Warning: pump Jockey is stopped by a lift of 58.000.

        Scenario peak converged after 2 iterations. Recomputed from the flows as printed:
          every junction balances to within 8.26e-14 (tolerance 1e-06)
          every loop and path between reservoirs closes to within 2.35e-13 (tolerance 0.001)

        scenario  total demand  lowest pressure  largest change from base
        base                10  48.000 at Town   -
        peak                48  32.000 at Town   -16.000 at Town

        flow          base        peak
        Duty    10.0000000  42.0000000
        Jockey   0.0000000   6.0000000

        pressure    base    peak
        Town      48.000  32.000

        """,
    }
  })
}

test "a shutoff head is read from a table that doesn't begin at zero flow" with scenarios {
  file = """
    reservoir Well 10
    reservoir Tower 70
    junction Town 20 10
    pump Lift Well Town 10:50 20:45 30:35
    pipe Riser Town Tower 0.01 2
    """
  with_tool(() => {
    expect run_command("solve -", input: file) == CommandResult {
      stdout: """
        Scenario base converged after 0 iterations. Recomputed from the flows as printed:
          every junction balances to within 1.33e-14 (tolerance 1e-06)
          every loop and path between reservoirs closes to within 6.29e-14 (tolerance 0.001)
        Warning: pump Lift is stopped by a lift of 59.000.

        kind  link   from  to            flow  head loss
        pump  Lift   Well  Town     0.0000000    stopped
        pipe  Riser  Town  Tower  -10.0000000     -1.000

        kind       node   elevation  demand    head  pressure
        reservoir  Well           -       -  10.000         -
        reservoir  Tower          -       -  70.000         -
        junction   Town          20      10  69.000    49.000

        """,
    }
  })
}

test "a pump that alone holds up a zone with no demand isn't stopped" with scenarios {
  file = """
    reservoir Well 10
    junction Town 20 0
    pump Duty Well Town 0:60 20:56 40:44
    """
  with_tool(() => {
    expect run_command("solve -", input: file) == CommandResult {
      stdout: """
        Scenario base converged after 0 iterations. Recomputed from the flows as printed:
          every junction balances to within 0 (tolerance 1e-06)
          every loop and path between reservoirs closes to within 1.4e-13 (tolerance 0.001)

        kind  link  from  to         flow  head loss
        pump  Duty  Well  Town  0.0000000    -60.000

        kind       node  elevation  demand    head  pressure
        reservoir  Well          -       -  10.000         -
        junction   Town         20       0  70.000    50.000

        """,
    }
  })
}

test "a pump is stopped above its peak, while another works beyond its hump" with scenarios {
  file = """
    reservoir Well 10
    reservoir Tower 85
    reservoir Hill 90
    pump Low Well Tower 0:73 4:77 8:78 12:76 16:71 20:63 28:40
    pump High Well Hill 0:73 4:77 8:78 12:76 16:71 20:63 28:40
    """
  with_tool(() => {
    expect run_command("solve -", input: file) == CommandResult {
      stdout: """
        Scenario base converged after 0 iterations. Recomputed from the flows as printed:
          every junction balances to within 0 (tolerance 1e-06)
          every loop and path between reservoirs closes to within 2.02e-13 (tolerance 0.001)
        Warning: pump Low's head rises with its flow in places, so there may be several solutions, or none that can be found.
        Warning: pump High's head rises with its flow in places, so there may be several solutions, or none that can be found.
        Warning: pump High is stopped by a lift of 80.000.

        kind  link  from  to           flow  head loss
        pump  Low   Well  Tower  12.8000000    -75.000
        pump  High  Well  Hill    0.0000000    stopped

        kind       node   elevation  demand    head  pressure
        reservoir  Well           -       -  10.000         -
        reservoir  Tower          -       -  85.000         -
        reservoir  Hill           -       -  90.000         -

        """,
    }
  })
}

test "pumps with a hump or a level start stop, and leave the steps of closed valves"
    with scenarios {
  file = """
    reservoir Well 0
    reservoir Tower 100
    junction Town 20 10
    pipe Riser Tower Town 0.01 2
    pump Humped Well Town 0:50 10:52 20:30
    pump Level Well Town 0:52 10:52 20:30
    """
  with_tool(() => {
    expect run_command("solve -", input: file) == CommandResult {
      stdout: """
        Scenario base converged after 0 iterations. Recomputed from the flows as printed:
          every junction balances to within 2.22e-14 (tolerance 1e-06)
          every loop and path between reservoirs closes to within 8.96e-14 (tolerance 0.001)
        Warning: pump Humped's head rises with its flow in places, so there may be several solutions, or none that can be found.
        Warning: pump Humped is stopped by a lift of 99.000.
        Warning: pump Level is stopped by a lift of 99.000.

        kind  link    from   to          flow  head loss
        pipe  Riser   Tower  Town  10.0000000      1.000
        pump  Humped  Well   Town   0.0000000    stopped
        pump  Level   Well   Town   0.0000000    stopped

        kind       node   elevation  demand     head  pressure
        reservoir  Well           -       -    0.000         -
        reservoir  Tower          -       -  100.000         -
        junction   Town          20      10   99.000    79.000

        """,
    }
  })
}

test "pumps work on level stretches, while a humped one beside them stops" with scenarios {
  file = """
    reservoir Well 0
    reservoir Tower 44
    junction Town 10 25
    pipe Riser Town Tower 0.0025 2
    pump Duty Well Town 0:55 10:48 60:48 70:40
    pump Assist Well Town 0:52 20:52 45:42
    pump Jockey Well Town 0:44 5:46 15:36
    """
  with_tool(() => {
    expect run_command("solve -", input: file) == CommandResult {
      stdout: """
        Scenario base converged after 3 iterations. Recomputed from the flows as printed:
          every junction balances to within 9.99e-14 (tolerance 1e-06)
          every loop and path between reservoirs closes to within 3.24e-13 (tolerance 0.001)
        Warning: pump Jockey's head rises with its flow in places, so there may be several solutions, or none that can be found.
        Warning: pump Jockey is stopped by a lift of 48.000.

        kind  link    from  to           flow  head loss
        pipe  Riser   Town  Tower  40.0000000      4.000
        pump  Duty    Well  Town   35.0000000    -48.000
        pump  Assist  Well  Town   30.0000000    -48.000
        pump  Jockey  Well  Town    0.0000000    stopped

        kind       node   elevation  demand    head  pressure
        reservoir  Well           -       -   0.000         -
        reservoir  Tower          -       -  44.000         -
        junction   Town          10      25  48.000    38.000

        """,
    }
  })
}

test "a failure that no pump causes still warns of a hump" with scenarios {
  file = """
    reservoir Well 0
    reservoir Tower 60
    reservoir Tank 52
    junction Town 20 10
    pipe Riser Tower Town 0.01 2
    pump Lift Well Town 0:60 10:64 30:44
    valve Tie Tower Tank open
    """
  with_tool(() => {
    expect run_command("solve -", input: file) == CommandResult {
      exit_code: 1,
      stdout: """
        Scenario base FAILED after 0 iterations: no step made the error smaller.
        Heads miss by 8 in all (tolerance 0.001). The worst:
          8 from reservoir Tower to reservoir Tank through Tie
        Warning: pump Lift's head rises with its flow in places, so there may be several solutions, or none that can be found.

        """,
    }
  })
}

test "a demand that's behind a pump's back fails" with scenarios {
  file = """
    reservoir Well 10
    junction Town 20 10
    pump Duty Town Well 0:60 20:56 40:44
    """
  with_tool(() => {
    expect run_command("solve -", input: file) == CommandResult {
      exit_code: 1,
      stdout: """
        Scenario base FAILED after 0 iterations: water would have to run backward through Duty.
        Junctions are out of balance (tolerance 1e-06). The worst:
          10 at junction Town

        """,
    }
  })
}

test "a zone's junctions share what it lacks, and are named even if each share is small"
    with scenarios {
  file = """
    reservoir Well 10
    junction Works 0 -4
    junction A 0 2
    junction B 0 6
    pump U Works Well 0:60 20:56
    pump V Works Well 0:60 20:56
    pipe P Works A 1 2
    pipe Q A B 1 2
    """
  tolerance = each("1e-06", "3.5")
  with_tool(() => {
    expect run_command("solve - --flow-tolerance {tolerance}", input: file) == CommandResult {
      exit_code: 1,
      stdout: """
        Scenario base FAILED after 0 iterations: water would have to run backward through U, V.
        Junctions are out of balance (tolerance {tolerance}). The worst:
          3 at junction B
          1 at junction A

        """,
    }
  })
}
