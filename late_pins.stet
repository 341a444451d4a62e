// Decides which late pins are freed. Those are the pins that were folded on the last page, and
// whose counts would leave the overflow series with them.

part of series

// The overflow lines that mustn't fall, as a collector would take that for a restart. `totals` are
// the running totals of the counts. `number` is a float counter's value, and is 0 for other kinds.
data Lines { totals: List<i128>, number: F64 }

// The overflow series on the last page, and on this one if no pin is freed.
data Baseline { last: Lines, unfreed: Lines } where last.totals.size == unfreed.totals.size

// Returns the queue without the late pins that have to stay folded.
fn free_late_pins(
  kind: Kind,
  runs: [[Row]],
  take queue: List<Applicant>,
  limit: SeriesLimit,
  last: Places,
) -> List<Applicant> {
  others = queue.filter(applicant => not applicant.was_folded)

  // After a change of kind or bounds, there's no telling which lines would fall.
  if last.overflow.size != count_columns(kind) { return others }

  baseline = Baseline {
    last: Lines { totals: running_totals(last.overflow), number: last.overflow_number },
    unfreed: Tally(kind, runs, places.settle(others, limit, runs.size)).lines(),
  }

  all_freed = Tally(kind, runs, places.settle(queue, limit, runs.size))
  if baseline.is_safe(all_freed.lines()) { queue } else { others }
}

// Whether each line that's lower than on the last page would be so with no pin freed.
fn Baseline.is_safe(self, lines: Lines) -> Bool {
  proved require lines.totals.size == @last.totals.size

  for at, total in lines.totals {
    if total < @last.totals[at] <= @unfreed.totals[at] { return false }
  }

  not (lines.number < @last.number <= @unfreed.number)
}

// What the folded runs add up to, exactly.
type Tally { counts: List<i128>, number: ExactSum }

fn Tally.new(kind: Kind, runs: [[Row]], outcomes: [Outcome]) -> Tally {
  var tally = Tally { counts: List.filled(count_columns(kind), 0), number: ExactSum() }
  for at, run in runs {
    if outcomes[at] == :kept { continue }
    for column, edit count in tally.counts { count += add_column(run, column) }
    if kind is :float_counter {
      for row in run { tally.number.add(row.number) }
    }
  }

  tally
}

fn Tally.lines(self) -> Lines {
  Lines { totals: running_totals(@counts), number: @number.value() }
}
