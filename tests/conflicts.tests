import metricspage { Conflict, Problem }
import ./helpers { component, count, counter, lines, refusal, text_of }

test "families that clean to one spelling conflict, in either order" {
  web = component("web", counter("db.queries"), [count([], 1)])
  store = component("store", counter("db_queries"))
  expect text_of(each([web, store], [store, web])) fails Problem {
    component: "store",
    family: "db_queries",
    reason: :name_conflict(Conflict {
      first: "db.queries",
      second: "db_queries",
      spelling: "db_queries",
    }),
  }
}

test "a conflict has the two names that clash, and not their neighbors" {
  names: List<Text> = ["a", "b-c", "b.a", "b.c", "d"]
  clash = Conflict { first: "b-c", second: "b.c", spelling: "b_c" }
  expect text_of(names.map(name => component(name, counter(name)))) fails Problem {
    component: "b.c",
    family: "b.c",
    reason: :name_conflict(clash),
  }

  expect text_of([component("web", counter("hits", names))]) fails Problem {
    component: "web",
    family: "hits",
    reason: :label_conflict(clash),
  }
}

test "a leading digit can cause a conflict" {
  expect refusal([component("a", counter("5xx")), component("b", counter("_5xx"))])
    == `family "_5xx" of component "b": the names "5xx" and "_5xx" would both be written as _5xx`
}

test "names that are wholly outside ASCII clean to underscores, and so can conflict" {
  var web = component("web", counter("请求"), [count([], 1)])
  expect text_of([web]) == lines(["# TYPE __ counter", "__ 1"])
  web.add(counter("错误"), [])
  expect text_of([web]) fails Problem {
    component: "web",
    family: "错误",
    reason: :name_conflict(Conflict { first: "请求", second: "错误", spelling: "__" }),
  }
}

test "labels that clean to one spelling conflict, in one component or across two" {
  together = [component("b", counter("hits", ["a.b", "a-b"]))]
  apart = [component("a", counter("hits", ["a.b"])), component("b", counter("hits", ["a-b"]))]
  expect refusal(each(together, apart))
    == `family "hits" of component "b": the labels "a.b" and "a-b" would both be written as a_b`
}

test "labels of different families don't conflict" {
  expect text_of([
    component("a", counter("hits", ["a.b"])),
    component("b", counter("misses", ["a-b"])),
  ]) succeeds
}

test "components have to agree on a family's labels" {
  other_labels: List<Text> = each([], ["host"], ["path", "host"])
  expect refusal([
    component("a", counter("hits", ["path"])),
    component("b", counter("hits", other_labels)),
  ]) == `family "hits" of component "b": component "a" declares it with other labels`
}

test "an empty or repeated name is refused" {
  expect refusal([component("a", counter(""))]) == `family "" of component "a": its name is empty`
  expect refusal([component("a", counter("hits", [""]))])
    == `family "hits" of component "a": a label's name is empty`
  expect refusal([component("a", counter("hits", ["path", "host", "path"]))])
    == `family "hits" of component "a": it lists the label "path" twice`
}
