// Decides which late pins are freed. Those are the pins that were folded on the last page, and
// whose counts would leave the overflow series with them.

part of series

// The overflow lines that mustn't fall, as a collector would take that for a restart. `totals` are
// the running totals of the counts. `number` is a float counter's value, and is 0 for other kinds.
data Lines { totals: List<i128>, number: F64 }

// The overflow series on the last page, and on this one if no pin is freed.
data Baseline { last: Lines, unfreed: Lines } where last.totals.size == unfreed.totals.size

// Returns the queue without the late pins that have to stay folded.
fn free_late_pins(
  kind: Kind,
  runs: [[Row]],
  take queue: List<Applicant>,
  limit: SeriesLimit,
  last: Places,
) -> List<Applicant> {
  others = queue.filter(applicant => not applicant.was_folded)

  // After a change of kind or bounds, there's no telling which lines would fall.
  if last.overflow.size != count_columns(kind) { return others }

  // While any pin stays folded, the overflow series takes a place.
  unfreed = Tally(kind, runs, places.outcomes_of(others, limit - 1, runs.size))
  baseline = Baseline {
    last: Lines { totals: running_totals(last.overflow), number: last.overflow_number },
    unfreed: unfreed.lines(),
  }

  all_freed = Tally(kind, runs, places.settle(queue, limit, runs.size))
  if baseline.is_safe(all_freed.lines()) { return queue }
  free_in_order(queue, others, limit - 1, unfreed, baseline)
}

// Frees each late pin that's safe together with those before it, where freeing all of them isn't.
// `others` is the queue without them, and `overflow` is what that folds. Each pin that's freed
// pushes one applicant out of the last place, so the overflow series is never added up again.
fn free_in_order(
  take queue: List<Applicant>,
  take others: List<Applicant>,
  room: Int,
  take overflow: Tally,
  baseline: Baseline,
) -> List<Applicant> {
  from queue, others

  // The turn of a pin that stays folded. If no earlier one does, the last has to.
  var held = queue.find_last_where(applicant => applicant.was_folded)
  var front = List<Applicant>(), rest = others[..]

  // From here on, `overflow` also has whichever applicant the next pin would push out.
  if rest.get(room - 1)?.at is some(at) { overflow.set(at, is_folded: true) }
  for turn, applicant in queue {
    if front.size == room { break }
    if not applicant.was_folded {
      front.push(applicant)
      rest = rest[1..]
    } else if turn != held and applicant.at is some(pin) {
      overflow.set(pin, is_folded: false)
      if baseline.is_safe(overflow.lines()) {
        front.push(applicant)
        if rest.get(room - front.size - 1)?.at is some(at) { overflow.set(at, is_folded: true) }
      } else {
        overflow.set(pin, is_folded: true)
        held = turn
      }
    }
  }

  front + rest
}

// Whether each line that's lower than on the last page would be so with no pin freed.
fn Baseline.is_safe(self, lines: Lines) -> Bool {
  proved require lines.totals.size == @last.totals.size

  for at, total in lines.totals {
    if total < @last.totals[at] <= @unfreed.totals[at] { return false }
  }

  not (lines.number < @last.number <= @unfreed.number)
}

// What the folded runs add up to, exactly, as runs are folded and freed. An infinity couldn't be
// taken out of a sum again, so a float counter's runs that have one are listed instead.
type Tally {
  kind: read Kind,
  runs: [[Row]],
  is_folded: List<Bool>,
  counts: List<i128>,
  finite: ExactSum = ExactSum(),
  infinite: Set<Size> = Set(),
}

fn Tally.new(kind: Kind, runs: [[Row]], outcomes: [Outcome]) -> Tally {
  is_folded = List.filled(runs.size, false)
  var tally = Tally { kind, runs, is_folded, counts: List.filled(count_columns(kind), 0) }
  for at, outcome in outcomes { tally.set(at, is_folded: outcome != :kept) }

  tally
}

fn Tally.set(edit self, at: Size, is_folded: Bool) {
  if @is_folded[at] == is_folded { return }
  @is_folded[at] = is_folded
  run = @runs[at]
  for column, edit count in @counts {
    if is_folded { count += add_column(run, column) } else { count -= add_column(run, column) }
  }

  if @kind is not :float_counter { return }
  for row in run {
    if row.number.is_finite() {
      @finite.add(if is_folded { row.number } else { -row.number })
    } else if is_folded {
      @infinite.add(at)
    } else {
      _ = @infinite.swap_remove(at)
    }
  }
}

fn Tally.lines(self) -> Lines {
  number = if @infinite.is_empty() { @finite.value() } else { F64.infinity() }
  Lines { totals: running_totals(@counts), number }
}
