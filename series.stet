// Turns one family's samples into its series.

import ./metricspage { Value }

// A sample, with its label values in the page's order.
pub data Row { labels: List<Str>, value: read Value }

// The count is wider than a sample's, so that a total is always exact.
pub data Series { labels: List<Str>, count: i128 }

// Returns a series for each distinct combination of label values, in order of those values.
pub fn merge(rows: [Row]) -> List<Series> {
  sorted = rows.sorted_by(row => row.labels[..])
  sorted
    .chunks_by(row => row.labels[..])
    .map(run => Series { labels: run[0].labels, count: add_up(run) })
}

fn add_up(rows: [Row]) -> i128 {
  var total: i128 = 0
  for row in rows {
    match row.value {
      :count(count) => total += count
    }
  }

  total
}
