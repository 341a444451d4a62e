// Decides which late pins are freed. Those are the pins that were folded on the last page, and
// whose counts would leave the overflow series with them.

part proofs/freeing

import math { ExactSum }
import ./memory { Remembered }
import ./metricspage { Kind, SeriesLimit }
import ./places { Applicant, Contender, Outcome, Places, are_folded, behind, left_out }
import ./proofs/runs { are_full_runs, are_runs_of, chosen_sum }
import ./rules/choosing { falls_only_if_shrunk, overflow_line, still_folded }
import ./rules/folding { column_sum, has_every_column, overflow_count }
import ./series { Limited }
import ./totals { Row, add_column, count_columns, running_totals }

// The overflow series' values that mustn't fall, as a collector would take that for a restart.
// `totals` are the running totals of the counts. `number` is a float counter's value, and is 0 for
// other kinds.
data OverflowValues { totals: List<i128>, number: F64 }

// The overflow series on the last page, and on this one if no pin is freed.
data Baseline { last: OverflowValues, unfreed: OverflowValues }
  where last.totals.size == unfreed.totals.size

// Returns the queue without the late pins that have to stay folded.
internal fn free_late_pins(
  kind: Kind,
  runs: [[Row]],
  contenders: ProofOnly<[Contender]>,
  take queue: List<Applicant>,
  limit: SeriesLimit,
  last: Remembered,
) -> List<Applicant> {
  proved require can_add_up(runs, kind), are_contenders_of(contenders, runs)
  proved require is_sound_queue(queue, last.places, contenders),
    queue.any(applicant => applicant.was_folded)
  claim never panics except [running_totals]
  claim is_sound_queue(result, last.places, contenders)
  claim if result.any(applicant => applicant.was_folded) {
    runs_fall_only_if_shrunk(kind, runs, left_out(result, limit, runs.size), last)
  }

  others = queue.filter(applicant => not applicant.was_folded)

  // Lines are compared in order, whatever the kind and bounds were on the last page. That can't be
  // done if it had a different number of counts.
  if last.overflow.counts.size != count_columns(kind) { return others }

  // While any pin stays folded, there's an overflow series.
  room = places.room_under(limit, has_overflow: true)
  unfreed = Tally(kind, runs, places.outcomes_of(others, room, runs.size))
  baseline = Baseline {
    last: OverflowValues {
      totals: running_totals(last.overflow.counts),
      number: last.overflow.number,
    },
    unfreed: unfreed.values(),
  }

  prove every at, was_folded in were_folded(runs, last) {
    if was_folded { not places.is_queued(at, others) and unfreed.is_folded[at] }
  }

  spec whole = queue
  spec unfreed_marks = unfreed.is_folded
  all_freed = Tally(kind, runs, places.settle(queue, limit, runs.size).outcomes)
  chosen = if baseline.is_safe(all_freed.values()) {
    queue
  } else {
    free_in_order(queue, others, room, unfreed, baseline, contenders)
  }

  spec marks = left_out(chosen, limit, runs.size)
  proof dropping_is_sound(chosen, whole, last.places, contenders)
  proof safe_fall_means_shrunk(kind, runs, marks, unfreed_marks, baseline, last)
  chosen
}

// Frees each late pin that's safe together with those before it, where freeing all of them isn't.
// `others` is the queue without them. `trial` is where each pin is tried, and starts as what
// `others` folds.
fn free_in_order(
  take queue: List<Applicant>,
  take others: List<Applicant>,
  room: Int,
  take trial: Tally,
  baseline: Baseline,
  contenders: ProofOnly<[Contender]>,
) -> List<Applicant> {
  from queue, others
  spec kind = (old trial).kind
  spec runs = (old trial).runs
  proved require room >= 0, runs.size == contenders.size, is_ranked_queue(queue, contenders)
  proved require queue.any(applicant => applicant.was_folded)
  proved require every applicant in queue { not applicant.was_folded or applicant.at is not none }
  proved require identical(others, queue.filter(applicant => not applicant.was_folded))
  proved require trial.is_folded == behind(others, room, runs.size)
  proved require baseline.allows(overflow_of(kind, runs, trial.is_folded))
  claim is_ranked_queue(result, contenders) and drops_only_late_pins(result, queue)
  claim behind(result, room + 1, runs.size).has(true)
  claim baseline.allows(overflow_of(kind, runs, behind(result, room, runs.size)))

  // At least one pin has to stay folded. A trial can't show that, as it doesn't know that the
  // overflow series may vanish once they're all freed.
  var may_free = queue.size - others.size - 1

  // The new queue is always `front + rest`, and a pin that's freed goes in between them.
  var front = List<Applicant>(), rest = others[..]
  spec var done = 0
  for turn, applicant in queue {
    invariant done == turn and is_partway(front, rest, queue, turn, contenders)
    invariant front.size <= room
    invariant may_free == queue.size - front.size - rest.size - 1 and may_free >= 0
    invariant is_ready_to_try(trial.is_folded, front + rest, room)
    invariant baseline.allows(overflow_of(kind, runs, behind(front + rest, room, runs.size)))

    if front.size == room or may_free == 0 { break }
    spec done += 1
    spec before = front + rest
    if not applicant.was_folded {
      front.push(applicant)
      rest = rest[1..]
      prove identical(front + rest, before)
    } else if applicant.at is some(pin) {
      pushed_out = rest.get(room - front.size - 1)?.at
      proof pin_pushes_one_out(trial.is_folded, front, queue[turn..], contenders, room)
      if trial.try_to_free(pin, pushed_out, baseline) {
        front.push(applicant)
        may_free -= 1
        prove trial.is_folded == behind(front + rest, room, runs.size)
      }
    }
  }

  proof partway_is_sound(front, rest, queue, done, contenders, room)
  front + rest
}

// Folds whoever has the last place, if they're present, and frees the pin if that's then safe.
// Any later pin would push them out too, so they stay in the tally even if this one is refused.
// Otherwise their rows, which may be very many, would be added up again for each pin.
fn Tally.try_to_free(edit self, pin: Size, pushed_out: Size?, baseline: Baseline) -> Bool {
  proved require pin < @runs.size, if pushed_out is some(at) { at < @runs.size }
  proved require baseline.last.totals.size == count_columns(@kind)
  claim identical(@kind, old @kind) and identical(@runs, old @runs)
  claim every at, mark in @is_folded {
    mark == if at == pin { not result } else { pushed_out == at or (old @is_folded)[at] }
  }

  claim if result { baseline.allows(overflow_of(@kind, @runs, @is_folded)) }

  if pushed_out is some(at) { @set(at, is_folded: true) }
  @set(pin, is_folded: false)
  if baseline.is_safe(@values()) { return true }
  @set(pin, is_folded: true)
  false
}

// Whether each line that's lower than on the last page would be so with no pin freed.
fn Baseline.is_safe(self, values: OverflowValues) -> Bool {
  proved require values.totals.size == @last.totals.size
  claim if result {
    every at, total in values.totals { not (total < @last.totals[at] <= @unfreed.totals[at]) }
  }

  for at, total in values.totals {
    if total < @last.totals[at] <= @unfreed.totals[at] { return false }
  }

  not (values.number < @last.number <= @unfreed.number)
}

// What the folded runs add up to, exactly, as runs are folded and freed. An infinity couldn't be
// taken out of a sum again, so a float counter's runs that have one are listed instead.
type Tally {
  kind: read Kind,
  runs: [[Row]],
  is_folded: List<Bool>,
  counts: List<i128>,
  finite: ExactSum = ExactSum(),
  infinite: Set<Size> = Set(),
}
  claim can_add_up(@runs, @kind) and @is_folded.size == @runs.size
  claim @counts == overflow_of(@kind, @runs, @is_folded)

fn Tally.new(kind: Kind, runs: [[Row]], outcomes: [Outcome]) -> Tally {
  proved require can_add_up(runs, kind), outcomes.size == runs.size
  claim identical(result.kind, kind) and identical(result.runs, runs)
  claim result.is_folded == are_folded(outcomes)

  is_folded = List.filled(runs.size, false)
  var tally = Tally { kind, runs, is_folded, counts: List.filled(count_columns(kind), 0) }
  for at, outcome in outcomes { tally.set(at, is_folded: outcome != :kept) }

  tally
}

fn Tally.set(edit self, at: Size, is_folded: Bool) {
  proved require at < @runs.size
  claim identical(@kind, old @kind) and identical(@runs, old @runs)
  claim every each, mark in @is_folded {
    mark == if each == at { is_folded } else { (old @is_folded)[each] }
  }

  if @is_folded[at] == is_folded { return }
  spec before = @is_folded
  @is_folded[at] = is_folded
  run = @runs[at]
  proof one_mark_changes(@kind, @runs, before, @is_folded, at)
  for column, edit count in @counts {
    if is_folded { count += add_column(run, column) } else { count -= add_column(run, column) }
  }

  if @kind is not :float_counter { return }
  for row in run {
    if row.number.is_finite() {
      @finite.add(if is_folded { row.number } else { -row.number })
    } else if is_folded {
      @infinite.add(at)
    } else {
      _ = @infinite.swap_remove(at)
    }
  }
}

fn Tally.values(self) -> OverflowValues {
  claim never panics except [running_totals]
  claim result.totals.size == @counts.size and every at, total in result.totals {
    total == overflow_of(@kind, @runs, @is_folded)[..at + 1].sum()
  }

  number = if @infinite.is_empty() { @finite.value() } else { F64.infinity() }
  OverflowValues { totals: running_totals(@counts), number }
}
