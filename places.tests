fn contenders(sizes: [(Str, Int)]) -> List<Contender> {
  sizes.map(((value, size)) => Contender { values: [value], size: (size, 0.0) })
}

fn holder(value: Str, absences: Int = 0) -> Holder { Holder { values: [value], absences } }

fn queue_and_deal(last: Places, present: [Contender], limit: SeriesLimit, wait: Wait) -> Deal {
  deal(last, present, queue_for_places(last, present, wait), limit)
}

test "the largest newcomers get the places, and the overflow series takes one" {
  dealt = queue_and_deal(
    Places {},
    contenders([("a", 1), ("b", 5), ("c", 5), ("d", 9)]),
    limit: 3,
    wait: 1,
  )
  expect dealt.outcomes == [:folded, :kept, :folded, :kept]
  expect dealt.next.holders == [holder("d"), holder("b")]
  expect dealt.next.folded.keys() == [["a"], ["c"]]
}

test "the latest holder is the first to lose its place" {
  last = Places { holders: [holder("b"), holder("a")] }
  expect queue_and_deal(
    last,
    contenders([("a", 9), ("b", 1), ("c", 99)]),
    limit: 2,
    wait: 1,
  ).outcomes == [:lost, :kept, :folded]
}

test "an absent holder keeps its seniority until its wait is over" {
  last = Places { holders: [holder("a", absences: 1), holder("b", absences: 2), holder("c", 7)] }
  expect queue_and_deal(last, contenders([("c", 1), ("d", 1)]), limit: 3, wait: 2).next.holders
    == [holder("a", absences: 2), holder("c"), holder("d")]
}

test "an absent holder that gets no place folds nothing" {
  last = Places { holders: [holder("a"), holder("b"), holder("c")] }
  expect queue_and_deal(last, contenders([("b", 1), ("c", 1)]), limit: 2, wait: 1).next
    == Places { holders: [holder("b"), holder("c")] }
}

test "what was folded stays folded while it's present, and is then forgotten" {
  last = Places { folded: Set<Combination>.of([["a"], ["b"]]) }
  dealt = queue_and_deal(last, contenders([("b", 9), ("c", 1)]), limit: 10, wait: 1)
  expect dealt.outcomes == [:folded, :kept]
  expect dealt.next.folded.keys() == [["b"]]
}
