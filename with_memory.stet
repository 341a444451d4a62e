// Chooses a family's series for `render_with_memory`, by dealing its places.

import ./late_pins { are_contenders_of, can_add_up, free_late_pins, runs_fall_only_if_shrunk }
import ./memory { Remembered }
import ./metricspage { Kind, SeriesLimit, Wait }
import ./places { Contender, Deal, Places, are_folded }
import ./proofs/runs as lemmas { are_rising }
import ./rules/choosing { frees_only_pins, puts_pins_first }
import ./rules/folding { is_folding_of }
import ./series { Limited, fold_runs, mark_pinned, split_by_labels }
import ./totals { Row, count_columns, count_in_all_columns, running_totals, size_of }

// Merges as `merge_and_fold` does, but folds the combinations that get no place. Also returns the
// places for the next page.
pub fn merge_and_deal(
  kind: Kind,
  rows: [Row],
  pins: [List<Str>],
  limit: SeriesLimit,
  last: Remembered,
  wait: Wait,
) -> (Limited, Places) {
  from rows, kind
  require rows.all(row => row.counts.size == count_columns(kind))
  require rows.all(row => row.counts.all(count => count >= 0))
  claim never panics except [running_totals, count_in_all_columns]
  claim is_folding_of(result.0, kind, rows, limit)
  claim puts_pins_first(result.0, pins, limit, last)
  claim frees_only_pins(result.0, kind, rows, pins, last)
  claim every labels in result.0.folded { result.1.has_folded(labels) }

  sorted = rows.sorted_by(row => row.labels[..])
  runs = split_by_labels(sorted)
  proof lemmas.rest_is_later_runs(sorted, runs, runs.size)
  contenders = contenders_of(kind, runs, pins)
  dealt = deal_runs(kind, runs, contenders, limit, last, wait)
  limited = fold_runs(kind, runs, dealt.outcomes)
  proof lemmas.split_is_folding(limited, kind, rows, sorted, runs, dealt.outcomes, limit)
  proof late_pins.shrinking_reaches_rows(limited, kind, rows, sorted, runs, dealt.outcomes, last)
  (limited, dealt.next)
}

fn contenders_of(kind: Kind, runs: [[Row]], pins: [List<Str>]) -> List<Contender> {
  proved require are_rising(runs)
  claim are_contenders_of(result, runs)
  claim every at, run in runs { result[at].is_pinned == pins.has(run[0].labels) }

  var contenders = runs.map(run => Contender {
    values: run[0].labels.map(value => copy value),
    size: size_of(kind, run),
  })

  for at, is_pinned in mark_pinned(runs, pins) {
    if is_pinned { contenders[at].is_pinned = true }
  }

  contenders
}

// Pinned combinations that were folded on the last page only get places if it's safe to free them.
fn deal_runs(
  kind: Kind,
  runs: [[Row]],
  contenders: [Contender],
  limit: SeriesLimit,
  last: Remembered,
  wait: Wait,
) -> Deal {
  proved require can_add_up(runs, kind), are_contenders_of(contenders, runs)
  claim never panics except [running_totals]
  claim result.outcomes.size == runs.size and places.keeps_limit(result.outcomes, limit)
  claim places.serves_pins(result.outcomes, last.places, contenders, limit)
  claim every at, contender in contenders {
    if result.outcomes[at] != :kept {
      result.next.has_folded(contender.values)
    } else if last.places.has_folded(contender.values) {
      contender.is_pinned
        and runs_fall_only_if_shrunk(kind, runs, are_folded(result.outcomes), last)
    }
  }

  var queue = places.queue_for_places(last.places, contenders, wait)
  if queue.any(applicant => applicant.was_folded) {
    queue = free_late_pins(kind, runs, proof_only(contenders), queue, limit, last)
  }

  prove places.pins_lead(queue, contenders) and places.has_pins(queue, last.places, contenders)
  dealt = places.deal(last.places, contenders, queue, limit)
  proof places.front_serves_pins(dealt.outcomes, queue, last.places, contenders, limit)
  dealt
}
