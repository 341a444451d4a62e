// Terms and lemmas about freeing late pins.

part of late_pins

pub spec fn are_contenders_of(contenders: [Contender], runs: [[Row]]) -> Bool {
  contenders.size == runs.size
    and every at, run in runs { run.size > 0 and contenders[at].values == run[0].labels }
}

// The runs have every column and no negative count, and are too few rows to overflow an i128.
pub spec fn can_add_up(runs: [[Row]], kind: Kind) -> Bool {
  are_full_runs(runs, kind) and runs.sum(run => run.size) <= 1 << 56 and every run in runs {
    every row in run {
      every count in row.counts { count >= 0 }
    }
  }
}

spec fn were_folded(runs: [[Row]], last: Remembered) -> [Bool] {
  runs.map(run => run.size > 0 and last.places.has_folded(run[0].labels))
}

spec fn overflow_of(kind: Kind, runs: [[Row]], is_folded: [Bool]) -> [Int] {
  range_list(0, count_columns(kind)).map(column => chosen_sum(runs, is_folded, column, runs.size))
}

// What `falls_only_if_shrunk` says, before the runs are folded.
pub spec fn runs_fall_only_if_shrunk(
  kind: Kind,
  runs: [[Row]],
  is_folded: [Bool],
  last: Remembered,
) -> Bool {
  columns = count_columns(kind)
  overflow = overflow_of(kind, runs, is_folded)
  last.overflow.counts.size == columns
    and ((every end in 0..=columns { last.overflow.counts[..end].sum() <= overflow[..end].sum() })
      or any column in 0..columns {
        chosen_sum(runs, were_folded(runs, last), column, runs.size) < last.overflow.counts[column]
      })
}

// The queue has no contender twice, and the pins go first, in label order.
spec fn is_ranked_queue(queue: [Applicant], contenders: [Contender]) -> Bool {
  places.is_queue_for(queue, contenders.size)
    and places.pins_lead(queue, contenders)
    and places.has_no_repeat(queue)
}

spec fn is_sound_queue(queue: [Applicant], last: Places, contenders: [Contender]) -> Bool {
  is_ranked_queue(queue, contenders)
    and places.has_pins(queue, last, contenders)
    and every applicant in queue { places.may_queue(applicant, last, contenders) }
}

spec fn drops_only_late_pins(after: [Applicant], before: [Applicant]) -> Bool {
  (every applicant in after { before.has(applicant) })
    and every applicant in before { applicant.was_folded or after.has(applicant) }
}

// `front` is what's left of the queue before this turn, and `rest` is the later applicants who
// aren't late pins.
spec fn is_partway(
  front: [Applicant],
  rest: [Applicant],
  queue: [Applicant],
  turn: Int,
  contenders: [Contender],
) -> Bool {
  0 <= turn <= queue.size
    and identical(rest, queue[turn..].filter(each => not each.was_folded))
    and drops_only_late_pins(front, queue[..turn])
    and is_ranked_queue(front + queue[turn..], contenders)
    and (front.size == turn or any pin in queue[..turn] { is_dropped(pin, front) })
}

spec fn is_dropped(pin: Applicant, queue: [Applicant]) -> Bool {
  pin.was_folded and pin.at is some(at) and not places.is_queued(at, queue)
}

// The marks are for what the queue folds, and perhaps also for whoever has its last place.
spec fn is_ready_to_try(is_folded: [Bool], queue: [Applicant], room: Int) -> Bool {
  every at, mark in is_folded {
    if mark {
      behind(queue, room - 1, is_folded.size)[at]
    } else {
      not behind(queue, room, is_folded.size)[at]
    }
  }
}

// What `is_safe` says of the integer lines of an overflow series with these counts.
spec fn Baseline.allows(self, counts: [Int]) -> Bool {
  counts.size == @last.totals.size and every at in 0..counts.size {
    not (counts[..at + 1].sum() < @last.totals[at] <= @unfreed.totals[at])
  }
}

proof fn dropping_is_sound(
  after: [Applicant],
  before: [Applicant],
  last: Places,
  contenders: [Contender],
) {
  require is_sound_queue(before, last, contenders), drops_only_late_pins(after, before)
  require is_ranked_queue(after, contenders)
  claim is_sound_queue(after, last, contenders)
}

proof fn thinned_is_ranked(front: [Applicant], later: [Applicant], contenders: [Contender]) {
  require is_ranked_queue(front + later, contenders)
  claim is_ranked_queue(front + later.filter(each => not each.was_folded), contenders)
}

// The late pin at the head of `later` takes a place, and the others share one fewer.
proof fn pin_takes_a_place(
  front: [Applicant],
  later: [Applicant],
  contenders: [Contender],
  room: Int,
) {
  spec size = contenders.size
  spec rest = later.filter(each => not each.was_folded)

  require is_ranked_queue(front + later, contenders), front.size < room
  require later.size > 0, later[0].was_folded

  claim is_ranked_queue(front + [later[0]] + rest, contenders)
  claim every at in 0..size {
    if later[0].at == at {
      behind(front + rest, room - 1, size)[at]
        and not behind(front + [later[0]] + rest, room, size)[at]
    } else {
      behind(front + rest, room - 1, size)[at] == behind(front + [later[0]] + rest, room, size)[at]
    }
  }

  thinned_is_ranked(front + [later[0]], later[1..], contenders)
  behind_it = rest.first_items(room - 1 - front.size)
  prove identical((front + [later[0]] + rest).first_items(room), front + [later[0]] + behind_it)
}

// Freeing the late pin at the head of `later` only changes its own mark, and the last place's.
proof fn pin_pushes_one_out(
  is_folded: [Bool],
  front: [Applicant],
  later: [Applicant],
  contenders: [Contender],
  room: Int,
) {
  spec size = contenders.size
  spec rest = later.filter(each => not each.was_folded)
  spec pushed_out = rest.get(room - front.size - 1)?.at

  require is_ranked_queue(front + later, contenders), front.size < room
  require later.size > 0, later[0].was_folded
  require is_folded.size == size, is_ready_to_try(is_folded, front + rest, room)

  claim if pushed_out is some(at) { at < size }
  claim every at, mark in is_folded {
    behind(front + rest, room - 1, size)[at] == (later[0].at == at or pushed_out == at or mark)
      and behind(front + [later[0]] + rest, room, size)[at]
        == (later[0].at != at and (pushed_out == at or mark))
  }

  pin_takes_a_place(front, later, contenders, room)
}

// It would do to stop at this turn.
proof fn partway_is_sound(
  front: [Applicant],
  rest: [Applicant],
  queue: [Applicant],
  turn: Int,
  contenders: [Contender],
  room: Int,
) {
  require is_ranked_queue(queue, contenders), is_partway(front, rest, queue, turn, contenders)
  require every applicant in queue { not applicant.was_folded or applicant.at is not none }
  require front.size + rest.size < queue.size
  claim is_ranked_queue(front + rest, contenders) and drops_only_late_pins(front + rest, queue)
  claim behind(front + rest, room + 1, contenders.size).has(true)

  thinned_is_ranked(front, queue[turn..], contenders)
  prove any pin in queue { is_dropped(pin, front) }
  dropped = queue.find_where(pin => is_dropped(pin, front))
  prove dropped is some(own)
    and queue[own].at is some(at)
    and at < contenders.size
    and behind(front + rest, room + 1, contenders.size)[at]
}

proof fn one_mark_changes(kind: Kind, runs: [[Row]], before: [Bool], after: [Bool], at: Int) {
  require can_add_up(runs, kind), 0 <= at < runs.size, before.size == runs.size
  require after.size == runs.size,
    every each in 0..runs.size { (before[each] != after[each]) == (each == at) }
  claim every column in 0..count_columns(kind) {
    0 <= chosen_sum(runs, after, column, runs.size) <= 1 << 119
      and chosen_sum(runs, after, column, runs.size)
        == chosen_sum(runs, before, column, runs.size)
          + if after[at] { column_sum(runs[at], column) } else { -column_sum(runs[at], column) }
  } by {
    sum_is_bounded(kind, runs, after, column, runs.size)
  }
}

proof fn sum_is_bounded(kind: Kind, runs: [[Row]], marks: [Bool], column: Int, end: Int) {
  require can_add_up(runs, kind), 0 <= end <= runs.size
  claim 0 <= chosen_sum(runs, marks, column, end) <= runs[..end].sum(run => run.size) * (1 << 63)

  if end > 0 {
    sum_is_bounded(kind, runs, marks, column, end - 1)
    column_is_bounded(runs[end - 1], column)
  }
}

proof fn column_is_bounded(rows: [Row], column: Int) {
  require every row in rows {
    every count in row.counts { count >= 0 }
  }

  claim 0 <= column_sum(rows, column) <= rows.size * (1 << 63)
}

// A line that would fall with no pin freed shows that what was folded has shrunk.
proof fn safe_fall_means_shrunk(
  kind: Kind,
  runs: [[Row]],
  is_folded: [Bool],
  unfreed: [Bool],
  baseline: Baseline,
  last: Remembered,
) {
  spec columns = count_columns(kind)
  spec counts = overflow_of(kind, runs, unfreed)

  require can_add_up(runs, kind), last.overflow.counts.size == columns, unfreed.size == runs.size
  require every at, was_folded in were_folded(runs, last) {
    if was_folded { unfreed[at] }
  }

  require baseline.allows(overflow_of(kind, runs, is_folded))
  require every at in 0..columns {
    baseline.last.totals[at] == last.overflow.counts[..at + 1].sum()
      and baseline.unfreed.totals[at] == counts[..at + 1].sum()
  }

  claim runs_fall_only_if_shrunk(kind, runs, is_folded, last)

  prove every column in 0..columns {
    chosen_sum(runs, were_folded(runs, last), column, runs.size) <= counts[column]
  }

  if every column in 0..columns { last.overflow.counts[column] <= counts[column] } {
    prove every end in 1..=columns {
      baseline.last.totals[end - 1] <= baseline.unfreed.totals[end - 1]
    }
  }
}

pub proof fn shrinking_reaches_rows(
  limited: Limited,
  kind: Kind,
  rows: [Row],
  sorted: [Row],
  runs: [[Row]],
  outcomes: [Outcome],
  last: Remembered,
) {
  require is_permutation(sorted, rows), are_runs_of(runs, sorted), has_every_column(limited, kind)
  require every column in 0..count_columns(kind) {
    overflow_count(limited, column) == chosen_sum(runs, are_folded(outcomes), column, runs.size)
  }

  claim if runs_fall_only_if_shrunk(kind, runs, are_folded(outcomes), last) {
    falls_only_if_shrunk(limited, kind, rows, last)
  }

  prove every column in 0..count_columns(kind) {
    chosen_sum(runs, were_folded(runs, last), column, runs.size) == still_folded(rows, last, column)
  } by {
    still_folded_by_runs(runs, last, column, runs.size)
  }

  overflow = overflow_of(kind, runs, are_folded(outcomes))
  prove every end in 0..=count_columns(kind) {
    overflow[..end].sum() == overflow_line(limited, end)
  }
}

proof fn still_folded_by_runs(runs: [[Row]], last: Remembered, column: Int, end: Int) {
  require 0 <= end <= runs.size
  require every run in runs {
    run.size > 0 and every row in run { row.labels == run[0].labels }
  }

  claim chosen_sum(runs, were_folded(runs, last), column, end)
    == still_folded(runs[..end].flat_map(run => run), last, column)

  if end > 0 { still_folded_by_runs(runs, last, column, end - 1) }
}
