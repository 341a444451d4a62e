import metricspage { Component, Family, Kind, Problem, Sample, Value, render }
import ./helpers { component, count, counter, lines, refusal, text_of }
import ./scraper { Scraper, counts, summary }

expect text_of([]) == ""

// A collector picks its parser by this header, and its OpenMetrics parser would refuse these pages.
expect metricspage.content_type == "text/plain; version=0.0.4; charset=utf-8"

test "families, labels and series are in order, under clean names" {
  var web = Component { name: "web" }
  web.add(counter("http.requests", ["url.path", "method"]), [
    count(["/b", "GET"], 2),
    count(["/a", "PUT"], 3),
    count(["/a", "GET"], 1),
  ])
  web.add(Family { name: "http_errors", kind: :counter, help: "Failed requests." }, [count([], 0)])

  expect text_of([web]) == lines([
    "# HELP http_errors Failed requests.",
    "# TYPE http_errors counter",
    "http_errors 0",
    "# TYPE http_requests counter",
    `http_requests{method="GET",url_path="/a"} 1`,
    `http_requests{method="GET",url_path="/b"} 2`,
    `http_requests{method="PUT",url_path="/a"} 3`,
  ])
}

test "components share a family, even if they list its labels in another order" {
  var web = component("web", counter("jobs", ["queue", "state"]), [count(["mail", "done"], 1)])
  web.add(counter("logins"), [count([], 7)])
  worker = component("worker", counter("jobs", ["state", "queue"]), [
    count(["done", "mail"], 10),
    count(["mail", "done"], 100),
  ])

  expect text_of([web, worker]) == lines([
    "# TYPE jobs counter",
    `jobs{queue="done",state="mail"} 100`,
    `jobs{queue="mail",state="done"} 11`,
    "# TYPE logins counter",
    "logins 7",
  ])
}

test "a component can add one family twice, and one with no samples" {
  var web = Component { name: "web" }
  web.add(counter("hits"), [count([], 1)])
  web.add(counter("misses"), [])
  web.add(counter("hits"), [count([], 10)])
  expect text_of([web]) == lines(["# TYPE hits counter", "hits 11", "# TYPE misses counter"])
}

test "a merged line falls when one of its components restarts or is left out" {
  hits = counter("hits", ["path"])
  var run = Scraper {}
  has_memory = each(false, true)
  for (web, worker, expected) in [
    ("a=1000000", "a=5", "a=1000005"),
    ("a=1000001", "a=0", "a=1000001"),
    ("", "a=0", "a=0"),
  ] {
    components = [component("web", hits, counts(web)), component("worker", hits, counts(worker))]
    expect summary(if has_memory { run.page(components) } else { render(components, 3) })
      == expected
  }
}

test "a total is exact beyond 64 bits" {
  most = count([], Int.max_value())
  expect text_of([component("web", counter("bytes"), [most, most, most])])
    == lines(["# TYPE bytes counter", "bytes 27670116110564327421"])
}

test "each wording of a family's help is kept once" {
  kinds: List<(Kind, Text)> = [
    (:counter, "counter"),
    (:float_counter, "counter"),
    (:gauge(:sum), "gauge"),
    (:histogram([1.0]), "histogram"),
  ]

  for (kind, type_name) in kinds {
    components = ["Jobs run.", "", "Finished jobs.", " Jobs run.\n"].map(help => {
      component("worker", Family { name: "jobs", kind, help })
    })

    expect text_of(components)
      == lines(["# HELP jobs Finished jobs. / Jobs run.", "# TYPE jobs {type_name}"])
  }
}

test "help and label values can't forge a line" {
  family = Family { name: "hits", kind: :counter, help: "a\\b \"c\"\nhits 9", labels: ["path"] }
  expect text_of([component("web", family, [count(["é\\\"} 1\nhits 9"], 1)])]) == lines([
    `# HELP hits a\\b "c"\nhits 9`,
    "# TYPE hits counter",
    `hits{path="é\\\"} 1\nhits 9"} 1`,
  ])
}

test "a carriage return in help or in a label value is written as it is" {
  family = Family { name: "hits", kind: :counter, help: "one\rtwo", labels: ["path"] }
  expect text_of([component("web", family, [count(["x\ry"], 1)])])
    == "# HELP hits one\rtwo\n# TYPE hits counter\nhits\{path=\"x\ry\"} 1\n"
}

test "a bad sample is refused, with where it came from" {
  hits = counter("web.hits", ["path"])
  expect text_of([
    component("web", hits, [count(["/"], 1), count(each([], ["/", "/"]), 1)]),
  ]) fails Problem { component: "web", family: "web.hits", reason: :wrong_label_count(1) }
  expect text_of([component("web", hits, [count(["/"], -1)])]) fails Problem {
    component: "web",
    family: "web.hits",
    reason: :invalid_count(0),
  }
}

test "a refusal doesn't quote label values" {
  expect refusal([component("web", counter("logins"), [count(["ann"], 1)])])
    == `family "logins" of component "web": samples[0] doesn't have one value for each label`
}

test "no refusal depends on label values" (kind: Kind, samples: List<(Text, Bool, Value)>) {
  refusals = [false, true].map(is_hidden => {
    given = samples.map(((secret, is_doubled, value)) => {
      label: Text = if is_hidden { "" } else { secret }
      Sample { labels: List.filled(if is_doubled { 2 } else { 1 }, label), value }
    })

    refusal([component("web", Family { name: "logins", kind, labels: ["user"] }, given)])
  })

  expect refusals[0] == refusals[1]
}
