// Terms and lemmas about the queue for places.

part of places

pub spec fn is_queue_for(queue: [Applicant], contenders: Int) -> Bool {
  every applicant in queue {
    if applicant.at is some(at) { at < contenders }
  }
}

pub spec fn may_queue(applicant: Applicant, last: Places, present: [Contender]) -> Bool {
  if applicant.at is some(at) {
    at < present.size
      and if last.folded.has(present[at].values) { present[at].is_pinned and applicant.was_folded }
  } else {
    not applicant.was_folded
  }
}

spec fn may_apply(at: Size, last: Places, present: [Contender]) -> Bool {
  at < present.size and not last.folded.has(present[at].values)
}

pub spec fn is_queued(at: Int, queue: [Applicant]) -> Bool {
  any applicant in queue { applicant.at is some(own) and own == at }
}

// No contender is in the queue twice.
pub spec fn has_no_repeat(queue: [Applicant]) -> Bool {
  every later in 0..queue.size {
    every earlier in 0..later {
      queue[earlier].at is none or queue[earlier].at != queue[later].at
    }
  }
}

// Says whether each contender goes without a place, if there's only room for so many.
pub spec fn behind(queue: [Applicant], room: Int, contenders: Int) -> [Bool] {
  range_list(0, contenders).map(at => not is_queued(at, queue.first_items(max(room, 0))))
}

// The same for a limit, of which the overflow series takes one place if it's needed.
pub spec fn left_out(queue: [Applicant], limit: Int, contenders: Int) -> [Bool] {
  room = if behind(queue, limit, contenders).has(true) { limit - 1 } else { limit }
  behind(queue, room, contenders)
}

pub spec fn are_folded(outcomes: [Outcome]) -> [Bool] { outcomes.map(outcome => outcome != :kept) }

// Just those at the front of the queue are kept.
pub spec fn is_front_of(outcomes: [Outcome], queue: [Applicant], places: Int) -> Bool {
  end = min(places, queue.size)
  (every at, outcome in outcomes {
    (outcome == :kept) == any turn in 0..end { queue[turn].at is some(own) and own == at }
  }) and if are_rising_to(queue, end) { outcomes.count_of(:kept) == end }
}

spec fn are_rising_to(queue: [Applicant], end: Int) -> Bool {
  every later in 0..min(end, queue.size) {
    queue[later].at is some(at)
      and every earlier in 0..later { queue[earlier].at is some(first) and first < at }
  }
}

spec fn is_pin(applicant: Applicant, present: [Contender]) -> Bool {
  applicant.at is some(at) and at < present.size and present[at].is_pinned
}

// Only pins with earlier labels are ahead of a pin.
pub spec fn pins_lead(queue: [Applicant], present: [Contender]) -> Bool {
  every later in 0..queue.size {
    every earlier in 0..later { may_be_ahead(queue[earlier], queue[later], present) }
  }
}

pub spec fn may_be_ahead(first: Applicant, second: Applicant, present: [Contender]) -> Bool {
  if is_pin(second, present) {
    is_pin(first, present) and (first.at else 0) < (second.at else 0)
  }
}

// Each pin that wasn't folded is in the queue.
pub spec fn has_pins(queue: [Applicant], last: Places, present: [Contender]) -> Bool {
  every at, contender in present {
    if contender.is_pinned and not last.folded.has(contender.values) {
      any applicant in queue { applicant.at == at and not applicant.was_folded }
    }
  }
}

// A pin that wasn't folded before only goes without a place if earlier pins have them all.
pub spec fn serves_pins(
  outcomes: [Outcome],
  last: Places,
  present: [Contender],
  limit: Int,
) -> Bool {
  outcomes.size == present.size and every loser, contender in present {
    if contender.is_pinned and not last.folded.has(contender.values) and outcomes[loser] != :kept {
      went_to_earlier_pins(outcomes, present, loser, limit - 1)
    }
  }
}

spec fn went_to_earlier_pins(
  outcomes: [Outcome],
  present: [Contender],
  loser: Int,
  places: Int,
) -> Bool {
  outcomes.count_of(:kept) == places
    and outcomes.size == present.size
    and every winner, outcome in outcomes {
      if outcome == :kept { winner < loser and present[winner].is_pinned }
    }
}

pub proof fn front_serves_pins(
  outcomes: [Outcome],
  queue: [Applicant],
  last: Places,
  present: [Contender],
  limit: Int,
) {
  require limit >= 1, outcomes.size == present.size
  require pins_lead(queue, present), has_pins(queue, last, present)
  require outcomes.all(outcome => outcome == :kept) or is_front_of(outcomes, queue, limit - 1)
  claim serves_pins(outcomes, last, present, limit)

  // A pin that gets no place is behind the whole front of the queue, so that has only earlier pins.
  prove every turn, applicant in queue {
    if applicant.at is some(loser) and is_pin(applicant, present) and outcomes[loser] != :kept {
      went_to_earlier_pins(outcomes, present, loser, limit - 1)
    }
  } by {
    prove turn >= limit - 1
    prove every earlier in 0..turn { is_pin(queue[earlier], present) }
    prove are_rising_to(queue, limit - 1)
  }
}
