// Decides which of a family's combinations of label values have their own lines, given which had
// them on the last page.

import ./metricspage { SeriesLimit, Wait }

pub type Combination = List<Text>

// What one page leaves for the next. The holders are in the order in which they got their places.
// `overflow` has the counts of the overflow series, if there was one.
pub data Places {
  holders: List<Holder> = [],
  folded: Set<Combination> = Set(),
  overflow: List<i128> = [],
}

// `absences` is how many pages in a row have had no sample for it.
pub data Holder { values: Combination, absences: Int = 0 }

// A combination that's present. The larger `size` goes first among newcomers.
pub data Contender { values: Combination, size: (i128, F64), is_pinned: Bool = false }

// `lost` is for a holder that this page folds.
pub type Outcome = kept | folded | lost

// Has an outcome for each contender.
pub data Deal { outcomes: List<Outcome>, next: Places }

// A combination that's in the queue for places. `at` is its position among the contenders, if it's
// present, and `seniority` is its position among the last page's holders, if it's one.
data Applicant {
  values: read Combination,
  at: Size?,
  seniority: Size?,
  absences: Int = 0,
  was_folded: Bool = false,
}

// Deals the places of a page with no memory. Takes whether each combination is pinned, in label
// order.
pub fn deal_in_order(is_pinned: [Bool], limit: SeriesLimit) -> List<Outcome> {
  claim result.size == is_pinned.size and keeps_limit(result, limit)

  var outcomes = List.filled(is_pinned.size, Outcome.folded)
  var places: Int = if is_pinned.size <= limit { is_pinned.size } else { limit - 1 }
  for is_turn_of_pins in [true, false] {
    for at, pinned in is_pinned {
      if places > 0 and pinned == is_turn_of_pins {
        outcomes[at] = :kept
        places -= 1
      }
    }
  }

  outcomes
}

// Takes the contenders in label order, which settles ties. If some are pinned but were folded on
// the last page, `may_free` is shown the outcomes of letting them queue, and can turn that down.
pub fn deal(
  last: Places,
  present: [Contender],
  limit: SeriesLimit,
  wait: Wait,
  may_free: pure fn([Outcome]) -> Bool,
) -> Deal {
  claim result.outcomes.size == present.size and keeps_limit(result.outcomes, limit)

  // Only a pin frees what was folded, and the next page is told of all that this one folds.
  claim every at, contender in present {
    if result.outcomes[at] == :kept {
      if last.has_folded(contender.values) { contender.is_pinned and may_free(result.outcomes) }
    } else {
      result.next.has_folded(contender.values)
    }
  }

  var queue = queue_for_places(last, present, wait)
  var (places, outcomes) = settle(queue, limit, present.size)
  if queue.any(applicant => applicant.was_folded) and not may_free(outcomes) {
    queue.retain(applicant => not applicant.was_folded)
    (places, outcomes) = settle(queue, limit, present.size)
  }

  // An absence doesn't cost a holder its seniority. The sort is stable, so newcomers stay in order.
  winners = queue.first_items(places).sorted_by(winner => winner.seniority else last.holders.size)
  holders = winners.map(winner => Holder { values: winner.values, absences: winner.absences })
  var folded = Set<Combination>()
  for at, contender in present {
    invariant every done in 0..at { outcomes[done] == :kept or folded.has(present[done].values) }

    if outcomes[at] != :kept { folded.add(contender.values) }
  }

  Deal { outcomes, next: Places { holders, folded } }
}

// What was folded on the last page doesn't queue unless it's pinned, since its leaving would make
// the overflow series fall.
fn queue_for_places(last: Places, present: [Contender], wait: Wait) -> List<Applicant> {
  claim every applicant in result {
    if applicant.at is some(at) { may_apply(at, last, present) }
  }

  // The pinned ones go first, and `pinned` has their turns.
  var queue = List<Applicant>()
  var pinned = Map<Combination, Size>(), unplaced = Map<Combination, Size>()
  for at, contender in present {
    was_folded = last.folded.has(contender.values)
    if contender.is_pinned {
      pinned[contender.values] = queue.size
      queue.push(Applicant { values: contender.values, at, seniority: none, was_folded })
    } else if not was_folded {
      unplaced[contender.values] = at
    }
  }

  var absent = List<Applicant>()
  for seniority, holder in last.holders {
    invariant every _, position in unplaced { may_apply(position, last, present) }
    invariant every applicant in queue {
      if applicant.at is some(at) { may_apply(at, last, present) }
    }

    invariant every applicant in absent { applicant.at is none }

    if unplaced.swap_remove(holder.values) is some(at) {
      queue.push(Applicant { values: holder.values, at, seniority })
    } else if pinned.get(holder.values) is some(turn) {
      queue[turn].seniority = seniority
    } else if holder.absences < wait {
      absences = holder.absences + 1
      absent.push(Applicant { values: holder.values, at: none, seniority, absences })
    }
  }

  var newcomers = unplaced.values()
  prove every at in newcomers { may_apply(at, last, present) }
  newcomers.sort_with((a, b) => (present[b].size, a) < (present[a].size, b))
  queue.append(absent)
  queue.append(newcomers.map(at => Applicant { values: present[at].values, at, seniority: none }))
  queue
}

// Returns how many places there are, and each contender's outcome.
fn settle(queue: [Applicant], limit: SeriesLimit, contenders: Size) -> (Int, List<Outcome>) {
  proved require every applicant in queue {
    if applicant.at is some(at) { at < contenders }
  }

  outcomes = outcomes_of(queue, limit, contenders)
  if outcomes.all(outcome => outcome == :kept) { return (limit, outcomes) }

  // The overflow series takes one.
  (limit - 1, outcomes_of(queue, limit - 1, contenders))
}

fn outcomes_of(queue: [Applicant], places: Int, contenders: Size) -> List<Outcome> {
  proved require places >= 0
  proved require every applicant in queue {
    if applicant.at is some(at) { at < contenders }
  }

  claim result.size == contenders and result.count_of(:kept) <= places
  claim every at, outcome in result {
    if outcome == :kept {
      any applicant in queue { applicant.at == at }
    }
  }

  var outcomes = List.filled(contenders, Outcome.folded)
  for turn, applicant in queue {
    invariant outcomes.count_of(:kept) <= min(turn, places)

    at = applicant.at else continue
    if turn < places {
      outcomes[at] = :kept
    } else if applicant.seniority is not none {
      outcomes[at] = :lost
    }
  }

  outcomes
}

// The overflow series counts toward the limit, if there is one.
pub spec fn keeps_limit(outcomes: [Outcome], limit: Int) -> Bool {
  outcomes.count_of(:kept)
    <= if outcomes.all(outcome => outcome == :kept) { limit } else { limit - 1 }
}

pub spec fn Places.has_folded(self, values: [[u8]]) -> Bool {
  any folded in @folded { folded == values }
}

spec fn may_apply(at: Size, last: Places, present: [Contender]) -> Bool {
  at < present.size and not last.folded.has(present[at].values)
}
