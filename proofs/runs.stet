// Lemmas about sorted rows that are split into runs, one for each combination of label values.

part of series

proof fn rising_throughout(runs: [[Row]]) {
  require every run in runs { run.size > 0 }
  require every at in 1..runs.size { runs[at - 1][0].labels < runs[at][0].labels }
  claim every later in 0..runs.size {
    every earlier in 0..later { runs[earlier][0].labels < runs[later][0].labels }
  }

  if runs.size > 0 { rising_throughout(runs[..runs.size - 1]) }
}

proof fn rest_is_later_runs(sorted: [Row], runs: [[Row]], count: Int) {
  require identical(runs.flat_map(run => run), sorted), 0 <= count <= runs.size

  spec start = runs[..count].sum(run => run.size)
  claim 0 <= start <= sorted.size
  claim identical(sorted[start..], runs[count..].flat_map(run => run))
  prove identical(runs, runs[..count] + runs[count..])
  prove identical(sorted, runs[..count].flat_map(run => run) + runs[count..].flat_map(run => run))
  prove runs[..count].flat_map(run => run).size == start
}

proof fn runs_cover_rows(rows: [Row], sorted: [Row], runs: [[Row]]) {
  require is_permutation(sorted, rows), are_runs_of(runs, sorted)
  claim every row in rows {
    any run in runs { run[0].labels == row.labels }
  }

  claim every run in runs {
    any row in rows { row.labels == run[0].labels }
  }
}

proof fn runs_add_up(rows: [Row], sorted: [Row], runs: [[Row]], count: Int, column: Int) {
  require is_permutation(sorted, rows),
    identical(runs.flat_map(run => run), sorted),
    0 <= count <= runs.size
  claim runs[..count].sum(run => column_sum(run, column))
      + column_sum(runs[count..].flat_map(run => run), column)
    == column_sum(rows, column)
  prove column_sum(sorted, column) == column_sum(rows, column)

  sum_by_runs(runs, column)
}

proof fn sum_by_runs(runs: [[Row]], column: Int) {
  claim column_sum(runs.flat_map(run => run), column) == runs.sum(run => column_sum(run, column))

  if runs.size > 0 {
    sum_by_runs(runs[1..], column)
    prove identical(runs.flat_map(run => run), runs[0] + runs[1..].flat_map(run => run))
  }
}

proof fn run_has_its_rows(rows: [Row], sorted: [Row], runs: [[Row]], at: Int, column: Int) {
  require is_permutation(sorted, rows), are_runs_of(runs, sorted), 0 <= at < runs.size

  spec labels = runs[at][0].labels
  claim column_sum(runs[at], column) == column_sum(rows.filter(row => row.labels == labels), column)
  spec before = runs[..at].flat_map(run => run)
  spec after = runs[at + 1..].flat_map(run => run)
  prove identical(sorted, before + runs[at] + after)

  // No run on either side has these label values.
  prove every row in before { row.labels != labels }
  prove every row in after { row.labels != labels }
  filter_none(before, row => row.labels == labels)
  filter_none(after, row => row.labels == labels)
  prove identical(sorted.filter(row => row.labels == labels), runs[at])
}
