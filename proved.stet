// Rules that take more than one call to state.

import ./metricspage { Component, Memory, SeriesLimit, Wait, render_with_memory }
import ./proofs/growth
import ./rules/history { Rendering }
import ./rules/input { metrics_of }

// A collector takes a fall for a restart. This holds for any memory, so it covers each two pages in
// a row of a longer run.
pub proof fn no_line_falls(
  memory: Memory,
  first: [Component],
  first_limit: SeriesLimit,
  first_wait: Wait,
  second: [Component],
  second_limit: SeriesLimit,
  second_wait: Wait,
) {
  claim if render_with_memory(first, first_limit, memory, first_wait) returns one {
    if render_with_memory(second, second_limit, one.1, second_wait) returns two {
      history.has_no_fall(
        Rendering {
          page: one.0,
          metrics: metrics_of(first),
          max_series: first_limit,
          wait: first_wait,
        },
        Rendering {
          page: two.0,
          metrics: metrics_of(second),
          max_series: second_limit,
          wait: second_wait,
        },
      )
    }
  }

  if render_with_memory(first, first_limit, memory, first_wait) returns one {
    if render_with_memory(second, second_limit, one.1, second_wait) returns two {
      growth.pages_have_no_fall(
        Rendering {
          page: one.0,
          metrics: metrics_of(first),
          max_series: first_limit,
          wait: first_wait,
        },
        Rendering {
          page: two.0,
          metrics: metrics_of(second),
          max_series: second_limit,
          wait: second_wait,
        },
        memory,
        one.1,
        two.1,
      )
    }
  }
}
