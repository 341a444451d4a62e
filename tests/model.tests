// Compares whole pages with a slow model.

import metricspage { Component, Family, Fold, SeriesLimit, render }
import random
import ./collector { Line, collect }
import ./helpers { Limit, buckets, component, count, counter, histogram, number }
import ./scraper { Scraper }

// With so few values, samples often share a series.
type Digit = Int where 0 <= it <= 2
type Count = Int where it >= 0

data Event {
  host: Digit,
  path: Digit,
  is_flipped: Bool,
  counts: [Count; 3],
  level: i16,
  max_series: Limit?,
  pin: (Digit, Digit)?,
}

const words: [Str; _] = ["", "a", "a\""]

fn Event.key(self) -> List<Text> { [words[@host], words[@path]] }

fn pins_of(events: [Event]) -> List<List<Text>> {
  events.filter_map(event => event.pin).map(((host, path)) => [words[host], words[path]])
}

fn without_pins(events: [Event]) -> List<Event> {
  events.map(event => Event { ..event, pin: none })
}

// A component that reports the event in a family of each kind.
fn Event.component(self) -> Component {
  labels: List<Text> = if @is_flipped { ["path", "host"] } else { ["host", "path"] }
  values = if @is_flipped { @key().reversed() } else { @key() }
  level = F64(@level)
  var part = component("part", counter("hits", labels), [count(values, @counts[0])])
  part.add(Family { name: "level", kind: :gauge(:max), labels }, [number(values, level)])
  part.add(Family { name: "low", kind: :gauge(:min), labels }, [number(values, level)])
  part.add(Family { name: "net", kind: :gauge(:sum), labels }, [number(values, level)])
  part.add(Family { name: "used", kind: :float_counter, labels }, [number(values, level.abs())])
  part.add(histogram("wait", [1.0, 2.0], labels), [
    buckets(values, @counts.map(n => Int(n)), level),
  ])
  for edit metric in part.metrics {
    metric.family.max_series = @max_series
    metric.family.pins = pins_of([self]).map(pin => if @is_flipped { pin.reversed() } else { pin })
  }

  part
}

fn add_up(events: [Event], last_bucket: Int) -> Text {
  var total: i128 = 0
  for event in events {
    for bucket in 0..=last_bucket { total += event.counts[bucket] }
  }

  "{total}"
}

fn model_lines(groups: [(Map<Text, Text>, List<Event>)]) -> List<Line> {
  var lines =
    groups.map(((labels, events)) => Line { name: "hits", labels, value: add_up(events, 0) })
  for name in ["level", "low", "net", "used"] {
    for (labels, events) in groups {
      levels = events.map(event => Int(event.level)).sorted()
      value = match name {
        "level" => levels[levels.size - 1]
        "low" => levels[0]
        "net" => levels.sum()
        else => levels.sum(level => level.abs())
      }

      lines.push(Line { name, labels, value: "{value}" })
    }
  }

  for (labels, events) in groups {
    for bucket, bound in ["1", "2", "+Inf"] {
      var with_bound = copy labels
      with_bound["le"] = bound
      lines.push(Line { name: "wait_bucket", labels: with_bound, value: add_up(events, bucket) })
    }

    lines.push(Line { name: "wait_sum", labels, value: "{events.sum(event => Int(event.level))}" })
    lines.push(Line { name: "wait_count", labels, value: add_up(events, 2) })
  }

  lines
}

fn grouped(
  events: [Event],
  kept: [List<Text>],
  folded: [List<Text>],
) -> List<(Map<Text, Text>, List<Event>)> {
  var groups = kept.map(key => {
    (
      Map<Text, Text>.of_pairs([("host", key[0]), ("path", key[1])]),
      events.filter(event => event.key() == key),
    )
  })

  if not folded.is_empty() {
    overflow = Map<Text, Text>.of_pairs([("series_overflow", "true")])
    groups.push((overflow, events.filter(event => folded.has(event.key()))))
  }

  groups
}

test "the page and its report agree with a plain model" (drawn: List<Event>, page_limit: Limit) {
  events = if each(false, true) { drawn } else { without_pins(drawn) }
  limit = events.filter_map(event => event.max_series).sorted().first() else page_limit
  present = Set.of(events.map(event => event.key())).keys().sorted()
  pins = pins_of(events)
  ranked = present.filter(key => pins.has(key)) + present.filter(key => not pins.has(key))
  folded = if ranked.size > limit { ranked[limit - 1..].sorted() } else { [] }
  kept = present.filter(key => not folded.has(key))

  page = render(events.map(event => event.component()), page_limit)
  expect collect(page.text) == model_lines(grouped(events, kept, folded))
  if folded.is_empty() {
    expect page.folds.is_empty()
  } else {
    expect page.folds.map(fold => fold.family) == ["hits", "level", "low", "net", "used", "wait"]
    expect page.folds.all(fold => fold.max_series == limit)
    expect page.folds.all(fold => fold.labels == ["host", "path"] and fold.combinations == folded)
  }
}

data PageInput { events: List<Event>, limit: Limit, wait: Digit }

// The pins and the families' own limit that are in force, and the last page that declared each.
data ModelDeclarations {
  last_listed: Map<List<Text>, Int> = Map(),
  own_limit: Limit? = none,
  last_declared: Int = 0,
}

// Takes in what page number `now` declares, and returns the pins and the limit that apply to it.
fn ModelDeclarations.update(
  edit self,
  input: PageInput,
  now: Int,
) -> (List<List<Text>>, SeriesLimit) {
  for pin in pins_of(input.events) { @last_listed[pin] = now }
  @last_listed.retain((_, listed) => now - listed <= input.wait)
  if input.events.filter_map(event => event.max_series).min() is some(declared) {
    @own_limit = declared
    @last_declared = now
  }

  if now - @last_declared > input.wait { @own_limit = none }

  // With no events the families are missing, and no limit applies.
  limit = if input.events.is_empty() { 99 } else { @own_limit else input.limit }
  (@last_listed.keys(), limit)
}

// One family's memory, kept by the rules as README.md words them.
data ModelPlaces {
  holders: List<List<Text>> = [],
  last_seen: Map<List<Text>, Int> = Map(),
  folded: List<List<Text>> = [],
  events: List<Event> = [],
}

// Deals the places of page number `now`, and returns the holders that it folds.
fn ModelPlaces.deal(
  edit self,
  family: Str,
  events: [Event],
  pins: [List<Text>],
  limit: Int,
  wait: Int,
  now: Int,
) -> List<List<Text>> {
  present = Set.of(events.map(event => event.key())).keys().sorted()
  for key in present { @last_seen[key] = now }
  holders = @holders.filter(key => now - @last_seen[key] <= wait)
  pinned = present.filter(key => pins.has(key))
  newcomers = present
    .filter(key => not holders.has(key) and not @folded.has(key) and not pins.has(key))
    .sorted_by(key => -model_size(family, events.filter(event => event.key() == key)))

  others = holders.filter(key => present.has(key) and not pins.has(key))
    + holders.filter(key => not present.has(key))
    + newcomers
  page = ModelPage { family, events, present, queue: pinned + others, limit }
  placed = page.placed(held: @still_folded(page, late: pinned.filter(key => @folded.has(key))))

  @holders = holders.filter(key => placed.has(key)) + placed.filter(key => not holders.has(key))
  @folded = present.filter(key => not placed.has(key))
  @events = events
  @folded.filter(key => holders.has(key))
}

fn ModelPlaces.still_folded(self, page: ModelPage, late: [List<Text>]) -> List<List<Text>> {
  if @is_safe(page, late, held: []) { return [] }
  var held = copy late
  for pin in late {
    fewer = held.filter(key => key != pin)
    if @is_safe(page, late, held: fewer) { held = fewer }
  }

  held
}

// Whether it's safe to free all of the `late` pins but those that are `held`.
fn ModelPlaces.is_safe(self, page: ModelPage, late: [List<Text>], held: [List<Text>]) -> Bool {
  freed = page.overflow(held)
  unfreed = page.overflow(held: late)
  for at, before in model_overflow(page.family, @events, @folded) {
    if freed[at] < before and not (unfreed[at] < before) { return false }
  }

  true
}

// One family on one page. The queue has all of its pins that are present.
data ModelPage {
  family: Text,
  events: List<Event>,
  present: List<List<Text>>,
  queue: List<List<Text>>,
  limit: Int,
}

fn ModelPage.placed(self, held: [List<Text>]) -> List<List<Text>> {
  queue = @queue.filter(key => not held.has(key))
  placed = queue.first_items(@limit)
  if @present.all(key => placed.has(key)) { placed } else { queue.first_items(@limit - 1) }
}

fn ModelPage.overflow(self, held: [List<Text>]) -> List<i128> {
  placed = @placed(held)
  model_overflow(@family, @events, @present.filter(key => not placed.has(key)))
}

// The overflow lines that mustn't fall, if just these keys are folded.
fn model_overflow(family: Str, events: [Event], keys: [List<Text>]) -> List<i128> {
  chosen = events.filter(event => keys.has(event.key()))
  match family {
    "hits" | "used" => [model_size(family, chosen)]
    "wait" => List.filled_by(3, last => {
      chosen.sum(event => event.counts[..last + 1].sum(count => i128(count)))
    })
    else => []
  }
}

fn model_size(family: Str, events: [Event]) -> i128 {
  events.sum(event => match family {
    "hits" => i128(event.counts[0])
    "used" => i128(Int(event.level).abs())
    "wait" => i128(event.counts[0]) + event.counts[1] + event.counts[2]
    else => 0
  })
}

// Also renders each page from shuffled input, and checks that nothing depends on the order.
fn agrees_with_model(inputs: [PageInput], seed: Int) -> Bool {
  var run = Scraper {}, rng = random.new(seed), models = Map<Text, ModelPlaces>()
  var declarations = ModelDeclarations {}
  for now, input in inputs {
    events = input.events
    (pins, limit) = declarations.update(input, now)
    var lines = List<Line>(), folds = List<Fold>()
    for family in ["hits", "level", "low", "net", "used", "wait"] {
      edit model = models.get_or_insert(family, ModelPlaces {})
      lost = model.deal(family, events, pins, limit, input.wait, now)
      kept = model.holders.filter(key => events.any(event => event.key() == key)).sorted()
      all_lines = model_lines(grouped(events, kept, model.folded))
      lines.append(all_lines.filter(line => line.name.starts_with(family)))
      if model.folded.is_empty() { continue }
      labels: List<Text> = ["host", "path"]
      folds.push(Fold { family, max_series: limit, labels, combinations: model.folded, lost })
    }

    run = Scraper { ..run, limit: input.limit, wait: input.wait }
    var shuffled_run = copy run, components = events.map(event => event.component())
    page = run.page(components)
    if collect(page.text) != lines or page.folds != folds { return false }

    rng.shuffle(edit components)
    for edit part in components { rng.shuffle(edit part.metrics) }
    if shuffled_run.page(components) != page or shuffled_run.memory != run.memory { return false }
  }

  true
}

test "a run of pages agrees with a plain model, in any order" (inputs: List<PageInput>, seed: Int) {
  expect agrees_with_model(inputs, seed)
  unpinned = inputs.map(input => PageInput { ..input, events: without_pins(input.events) })
  expect agrees_with_model(unpinned, seed)
}

// Generated runs are short and their limits leap about, so holders seldom last in them.
test "so does a long run, in which combinations come and go" {
  seed = each(0..12)
  has_pins = each(false, true)
  var rng = random.new(seed)
  inputs = List.filled_by(60, _ => PageInput {
    events: List.filled_by(rng.below(9), _ => Event {
      host: rng.below(3),
      path: rng.below(3),
      is_flipped: rng.below(2) == 0,
      counts: [rng.below(3), rng.below(3), rng.below(3)],
      level: i16(rng.below(7) - 3),
      max_series: none,
      pin: if has_pins and rng.below(3) == 0 { (rng.below(3), rng.below(3)) } else { none },
    }),
    limit: 2 + seed % 6 + rng.below(2),
    wait: max(seed % 3, rng.below(2)),
  })

  expect agrees_with_model(inputs, seed)
}

// The first pages fold much, and the later ones pin much of it, with more places or fewer.
test "so does a run with many late pins at once" {
  seed = each(0..100)
  var rng = random.new(seed), inputs = List<PageInput>()
  var events = List.filled_by(9, at => Event {
    host: at / 3,
    path: at % 3,
    is_flipped: false,
    counts: [0, 0, 0],
    level: 0,
    max_series: none,
    pin: none,
  })

  for now in 0..5 {
    for edit event in events {
      if now == 0 or rng.below(5) == 0 {
        event.counts = [rng.below(9), rng.below(9), rng.below(9)]
        event.level = i16(rng.below(9))
      }

      if rng.below(10) < (if now < 2 { 1 } else { 3 + seed % 8 }) {
        event.pin = (event.host, event.path)
      }
    }

    inputs.push(PageInput {
      events: events.filter(_ => rng.below(10) < if now == 0 { 4 } else { 9 }),
      limit: 1 + rng.below(if now < 2 { 6 } else { 10 }),
      wait: rng.below(2),
    })
  }

  expect agrees_with_model(inputs, seed)
}

test "the order of the input doesn't matter" (
  events: List<Event>,
  numbers: List<F64>,
  limit: Limit,
  seed: Int,
) {
  var components = events.map(event => event.component())
  for at, x in numbers {
    family = Family { name: "any", kind: :gauge(:sum), help: words[at % 3], labels: ["n"] }
    values: List<Text> = ["{at % 4}"]
    var part = component("part", family, [number(values, x)])
    part.add(Family { ..family, name: "least", kind: :gauge(:min) }, [number(values, x)])
    part.add(Family { ..family, name: "most", kind: :gauge(:max) }, [number(values, x)])
    part.add(histogram("sizes", [], ["n"]), [buckets(values, [1], x)])
    if not x.is_nan() {
      part.add(Family { ..family, name: "spent", kind: :float_counter }, [number(values, x.abs())])
    }

    components.push(part)
  }

  page = render(components, limit)
  var rng = random.new(seed)
  rng.shuffle(edit components)
  for edit part in components { rng.shuffle(edit part.metrics) }
  expect render(components, limit) == page
}
