// Adds up samples, exactly for counts and with one rounding for floats.

import math
import ./metricspage { Combine, Kind, Value }
import ./rules/folding { column_sum, count_in }

// A sample, with its label values in the page's order. An integer counter has one count. A
// histogram has one for each bucket, with its sum in `number`. The other kinds use only `number`.
pub data Row { labels: List<Str>, counts: List<Int> = [], number: F64 = 0.0 }

pub fn Row.new(take labels: List<Str>, value: Value) -> Row {
  match value {
    :count(count) => Row { labels, counts: [count] }
    :number(number) => Row { labels, number }
    :buckets(buckets) => Row { labels, counts: buckets.counts, number: buckets.sum }
  }
}

// What some rows come to. The counts are wider than a row's, so that they're always exact.
pub data Total { counts: List<i128> = [], number: F64 = 0.0 }

pub fn count_columns(kind: Kind) -> Size {
  match kind {
    :counter => 1
    :float_counter | :gauge(_) => 0
    :histogram(bounds) => bounds.size + 1
  }
}

internal fn total_of(kind: Kind, rows: [Row]) -> Total {
  proved require rows.size > 0, every row in rows { row.counts.size == count_columns(kind) }
  claim result.counts.size == count_columns(kind)
  claim every column in 0..count_columns(kind) {
    count_in(result, column) == column_sum(rows, column)
  }

  match kind {
    :counter => Total { counts: add_counts(rows, 1) }
    :float_counter => Total { number: combine_numbers(rows, :sum) }
    :gauge(combine) => Total { number: combine_numbers(rows, combine) }
    :histogram(bounds) => Total {
      counts: add_counts(rows, bounds.size + 1),
      number: combine_numbers(rows, :sum),
    }
  }
}

fn add_counts(rows: [Row], columns: Size) -> List<i128> {
  proved require every row in rows { row.counts.size == columns }

  List.filled_by(columns, column => add_column(rows, column))
}

internal fn add_column(rows: [Row], column: Size) -> i128 {
  proved require every row in rows { column < row.counts.size }
  claim result == column_sum(rows, column)

  var total: i128 = 0
  for row in rows { total += row.counts[column] }
  total
}

// A sum is rounded only once, so it doesn't depend on the order of the rows.
fn combine_numbers(rows: [Row], combine: Combine) -> F64 {
  proved require rows.size > 0

  if rows is [only] { return only.number }
  numbers = rows.map(row => row.number)
  match combine {
    :sum => math.exact_sum(numbers)
    :min => numbers.min() else panic("a series has no rows")
    :max => numbers.max() else panic("a series has no rows")
  }
}

// What ranks a newcomer. A gauge has no size, since its value says nothing of how busy it is.
internal fn size_of(kind: Kind, run: [Row]) -> (i128, F64) {
  proved require run.size > 0

  match kind {
    :counter | :histogram(_) => (count_in_all_columns(run), 0.0)
    :float_counter => (0, combine_numbers(run, :sum))
    :gauge(_) => (0, 0.0)
  }
}

pub fn count_in_all_columns(rows: [Row]) -> i128 {
  var total: i128 = 0
  for row in rows {
    for count in row.counts { total += count }
  }

  total
}

internal fn running_totals(counts: [i128]) -> List<i128> {
  claim result.size == counts.size
  claim every at, total in result { total == counts[..at + 1].sum() }

  var totals = List<i128>(), total: i128 = 0
  for count in counts {
    total += count
    totals.push(total)
  }

  totals
}
