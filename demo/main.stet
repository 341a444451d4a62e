// Prints the metrics page of a service that has two components, and logs what was folded.
import metricspage { Buckets, Component, Family, Sample }

const requests = Family {
  name: "http.requests.total",
  kind: :counter,
  help: "Requests served.",
  labels: ["path"],
}

const queue_length = Family { name: "queue.length", kind: :gauge(:sum) }
const job_seconds = Family { name: "job.seconds", kind: :histogram([0.1, 1.0]) }

fn main() {
  var web = Component { name: "web" }
  web.add(requests, [
    Sample { labels: ["/"], value: :count(120) },
    Sample { labels: ["/health"], value: :count(9) },
    Sample { labels: ["/users/17"], value: :count(2) },
    Sample { labels: ["/users/42"], value: :count(1) },
  ])

  var worker = Component { name: "worker" }
  worker.add(requests, [Sample { labels: ["/health"], value: :count(6) }])
  worker.add(queue_length, [Sample { value: :number(4.0) }])
  worker.add(job_seconds, [Sample { value: :buckets(Buckets { counts: [5, 2, 1], sum: 4.25 }) }])

  page = metricspage.render([web, worker], max_series: 3)
  for line in page.text.lines() { Console.print(line) }
  for fold in page.folds {
    Log.line("{fold.family}: folded {fold.combinations.size} series")
  }
}
