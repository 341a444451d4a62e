// Deals places, which decide which of a family's combinations of label values have their own lines.

part proofs/queue

import ./metricspage { SeriesLimit, Wait }

pub type Combination = List<Text>

// What one page leaves for the next. The holders are in the order in which they got their places.
pub data Places { holders: List<Holder> = [], folded: Set<Combination> = Set() }

pub fn Places.is_empty(self) -> Bool { @holders.is_empty() and @folded.is_empty() }

// `absences` is how many pages in a row have had no sample for it.
pub data Holder { values: Combination, absences: Int = 0 }

// A combination that's present. The larger `size` goes first among newcomers.
pub data Contender { values: Combination, size: (i128, F64), is_pinned: Bool = false }

// `lost` is for a holder that this page folds.
pub type Outcome = kept | folded | lost

// An outcome for each contender, and the places for the next page.
pub data Deal { outcomes: List<Outcome>, next: Places }

// A combination that's in the queue for places. `at` is its position among the contenders, if it's
// present, and `seniority` is its position among the last page's holders, if it's one.
pub data Applicant {
  values: read Combination,
  at: Size?,
  seniority: Size?,
  absences: Int = 0,
  was_folded: Bool = false,
}

// Each contender's outcome, and how many places there were to deal.
pub data Settlement { outcomes: List<Outcome>, room: Int }

// How many places a limit leaves for combinations. The overflow series takes one, if there is one.
pub fn room_under(limit: SeriesLimit, has_overflow: Bool) -> Int {
  if has_overflow { limit - 1 } else { limit }
}

// With no memory, there's only an overflow series if more are present than the limit.
pub fn count_kept(present: Size, limit: SeriesLimit) -> Int {
  min(present, room_under(limit, has_overflow: present > limit))
}

// Deals the places of a page with no memory. Takes whether each combination is pinned, in label
// order.
pub fn deal_in_order(is_pinned: [Bool], limit: SeriesLimit) -> List<Outcome> {
  claim result.size == is_pinned.size and keeps_limit(result, limit)
  claim result.count_of(:kept) == if is_pinned.size <= limit { is_pinned.size } else { limit - 1 }
  claim not result.has(:lost)
  claim favors_pins_then_labels(result, is_pinned)

  places = count_kept(is_pinned.size, limit)
  for_pins = min(is_pinned.count(pinned => pinned), places)
  for_others = places - for_pins
  var outcomes = List<Outcome>(), pins = 0
  for at, pinned in is_pinned {
    invariant pins == is_pinned[..at].count(each => each) and outcomes.size == at
    invariant outcomes.count_of(:kept) == min(pins, for_pins) + min(at - pins, for_others)

    has_place = if pinned { pins < for_pins } else { at - pins < for_others }
    outcomes.push(if has_place { :kept } else { :folded })
    if pinned { pins += 1 }
  }

  outcomes
}

// Gives the places to those at the front of the queue.
internal fn deal(
  last: Places,
  present: [Contender],
  queue: [Applicant],
  limit: SeriesLimit,
) -> Deal {
  proved require is_queue_for(queue, present.size)
  claim result.outcomes == settle(queue, limit, present.size).outcomes

  // The next page is told of all that this one folds.
  claim every at, contender in present {
    result.outcomes[at] == :kept or result.next.has_folded(contender.values)
  }

  Settlement { outcomes, room } = settle(queue, limit, present.size)

  // An absence doesn't cost a holder its seniority. The sort is stable, so newcomers stay in order.
  winners = queue.first_items(room).sorted_by(winner => winner.seniority else last.holders.size)
  holders = winners.map(winner => Holder { values: winner.values, absences: winner.absences })
  var folded = Set<Combination>()
  for at, contender in present {
    invariant every done in 0..at { outcomes[done] == :kept or folded.has(present[done].values) }

    if outcomes[at] != :kept { folded.add(contender.values) }
  }

  Deal { outcomes, next: Places { holders, folded } }
}

// Takes the contenders in label order, which settles ties. What was folded on the last page doesn't
// queue unless it's pinned, since its leaving would make the overflow series fall.
internal fn queue_for_places(last: Places, present: [Contender], wait: Wait) -> List<Applicant> {
  claim every applicant in result { may_queue(applicant, last, present) }
  claim pins_lead(result, present) and has_pins(result, last, present)
  claim has_no_repeat(result)

  // The pinned ones go first, and `pinned` has their turns.
  var queue = List<Applicant>()
  var pinned = Map<Combination, Size>(), unplaced = Map<Combination, Size>()
  for at, contender in present {
    invariant every _, turn in pinned { turn < queue.size }
    invariant every applicant in queue { is_pin(applicant, present[..at]) }
    invariant pins_lead(queue, present) and has_pins(queue, last, present[..at])
    invariant every _, position in unplaced { position < at and not present[position].is_pinned }
    invariant every values, position in unplaced { present[position].values == values }

    was_folded = last.folded.has(contender.values)
    if contender.is_pinned {
      pinned[contender.values] = queue.size
      queue.push(Applicant { values: contender.values, at, seniority: none, was_folded })
    } else if not was_folded {
      unplaced[contender.values] = at
    }
  }

  var absent = List<Applicant>()
  for seniority, holder in last.holders {
    invariant every _, position in unplaced { may_apply(position, last, present) }
    invariant every _, turn in pinned { turn < queue.size }
    invariant every applicant in queue { may_queue(applicant, last, present) }
    invariant every applicant in absent { applicant.at is none and not applicant.was_folded }
    invariant every _, position in unplaced { not present[position].is_pinned }
    invariant pins_lead(queue, present) and has_pins(queue, last, present)
    invariant every values, position in unplaced { present[position].values == values }
    invariant has_no_repeat(queue)
      and every _, position in unplaced { not is_queued(position, queue) }

    if unplaced.swap_remove(holder.values) is some(at) {
      queue.push(Applicant { values: holder.values, at, seniority })
    } else if pinned.get(holder.values) is some(turn) {
      queue[turn].seniority = seniority
    } else if holder.absences < wait {
      absences = holder.absences + 1
      absent.push(Applicant { values: holder.values, at: none, seniority, absences })
    }
  }

  var newcomers = unplaced.values()
  prove every at in newcomers { may_apply(at, last, present) }
  prove newcomers.all_distinct(at => at) and every at in newcomers { not is_queued(at, queue) }
  newcomers.sort_with((a, b) => (present[b].size, a) < (present[a].size, b))
  prove every at in newcomers { may_apply(at, last, present) }
  prove every at in newcomers { not present[at].is_pinned }
  prove newcomers.all_distinct(at => at) and every at in newcomers { not is_queued(at, queue) }
  queue.append(absent)
  queue.append(newcomers.map(at => Applicant { values: present[at].values, at, seniority: none }))
  queue
}

// Leaves a place for the overflow series only if some contender would be folded even without it.
internal fn settle(queue: [Applicant], limit: SeriesLimit, contenders: Size) -> Settlement {
  proved require is_queue_for(queue, contenders)
  claim result.outcomes.size == contenders and keeps_limit(result.outcomes, limit)
  claim every at, outcome in result.outcomes {
    if outcome == :kept {
      any applicant in queue { applicant.at == at }
    }
  }

  claim result.outcomes.all(outcome => outcome == :kept)
    or is_front_of(result.outcomes, queue, limit - 1)
  claim are_folded(result.outcomes) == left_out(queue, limit, contenders)
  claim result.room
    == if result.outcomes.all(outcome => outcome == :kept) { limit } else { limit - 1 }

  whole = room_under(limit, has_overflow: false)
  outcomes = outcomes_of(queue, whole, contenders)
  if outcomes.all(outcome => outcome == :kept) { return Settlement { outcomes, room: whole } }
  room = room_under(limit, has_overflow: true)
  Settlement { outcomes: outcomes_of(queue, room, contenders), room }
}

internal fn outcomes_of(queue: [Applicant], places: Int, contenders: Size) -> List<Outcome> {
  proved require places >= 0, is_queue_for(queue, contenders)
  claim result.size == contenders and result.count_of(:kept) <= places
  claim is_front_of(result, queue, places)
  claim are_folded(result) == behind(queue, places, contenders)

  var outcomes = List.filled(contenders, Outcome.folded)
  front = queue.first_items(places)
  for applicant in queue[front.size..] {
    invariant not outcomes.has(:kept)

    if applicant.at is some(at) and applicant.seniority is not none { outcomes[at] = :lost }
  }

  for turn, applicant in front {
    invariant outcomes.count_of(:kept) <= turn and is_front_of(outcomes, queue, turn)

    if applicant.at is some(at) { outcomes[at] = :kept }
  }

  outcomes
}

// The overflow series counts toward the limit, if there is one.
pub spec fn keeps_limit(outcomes: [Outcome], limit: Int) -> Bool {
  outcomes.count_of(:kept)
    <= if outcomes.all(outcome => outcome == :kept) { limit } else { limit - 1 }
}

// Whatever is kept is pinned where the folded one isn't, or else is the earlier.
pub spec fn favors_pins_then_labels(outcomes: [Outcome], is_pinned: [Bool]) -> Bool {
  outcomes.size <= is_pinned.size and every winner in 0..outcomes.size {
    every loser in 0..outcomes.size {
      if outcomes[winner] == :kept and outcomes[loser] != :kept {
        if is_pinned[winner] == is_pinned[loser] { winner < loser } else { is_pinned[winner] }
      }
    }
  }
}

pub spec fn Places.has_folded(self, values: [[u8]]) -> Bool {
  any folded in @folded { folded == values }
}
