# metricspage
This package writes a service's counters, gauges and histograms as one page in the Prometheus text format, for a collector to read. You pass in the current samples from each of the service's components, and it merges them, cleans their names and puts them in a stable order.

It also keeps the page from growing without bound. A *family* is one named metric, and it has a *series* for each combination of label values. If a family has more series than its *limit*, some keep their own lines, and the rest are *folded* into one overflow series, so that no count is lost. You get a report of what was folded.

The package keeps no state and does no input or output. Serve the text yourself, with `metricspage.content_type` as its Content-Type.

## Which call to choose
- Choose **`render`** if each page is read on its own. It's the simpler call, but it chooses afresh each time which series keep their lines, so a new combination can take over another's.
- Choose **`render_with_memory`** if a collector compares pages to work out rates, as Prometheus does. You keep a `Memory` from one page to the next, so that a series keeps its line and a newcomer can't take it over.

The two calls merge, clean, order and refuse input in the same way. Before you rely on either for rates or alerts, read [Warnings](#warnings).

## Rendering a page
Add the package to your program, where DIR is this folder:

    stet add DIR local/metricspage

This program has three paths and a limit of two series, so one path keeps its line and the other two are folded. Save it as src/main.stet, and run it with `stet run`.

```stet
import local/metricspage { Component, Family, Sample }

const requests = Family { name: "http.requests", kind: :counter, labels: ["path"] }

fn main() {
  var web = Component { name: "web" }
  web.add(requests, [
    Sample { labels: ["/"], value: :count(120) },
    Sample { labels: ["/users/17"], value: :count(2) },
    Sample { labels: ["/users/42"], value: :count(1) },
  ])

  page = metricspage.render([web], max_series: 2)
  Console.print(page.text)
  for fold in page.folds { Console.print("{fold.family} folded {fold.combinations}") }
}
```
```text
# TYPE http_requests counter
http_requests{path="/"} 120
http_requests{series_overflow="true"} 3

http_requests folded [["/users/17"], ["/users/42"]]
```

A family has at most `max_series` series, counting the overflow series. If it would have more, `render` keeps the first `max_series - 1` in label order, and `page.folds` lists the rest. A Family's own `max_series` replaces the page's, and if components give several, the lowest applies.

For a larger example, demo/main.stet has two components, a gauge and a histogram. Run it from this folder with `stet run demo/main.stet`.

### Kinds of family
| A family's kind | Its samples' values | Samples that share a series |
|-|-|-|
| `:counter` | `:count(n)` | Added exactly, even beyond 64 bits |
| `:float_counter` | `:number(x)` | Added, and rounded once |
| `:gauge(:sum)`, `:gauge(:min)`, `:gauge(:max)` | `:number(x)` | Combined by that rule |
| `:histogram(bounds)` | `:buckets(Buckets { counts, sum })` | Added exactly, bucket by bucket |

A histogram's `counts` are for each bucket alone: one for each bound, and one more for what's above them all. The page has them as running totals.

### Merging, cleaning and order
- Families with the same name are merged into one, and each declaration may list the labels in its own order.
- In a name, each character other than an ASCII letter, a digit or `_` becomes `_`, though a family's name may have `:`. A leading digit gets a `_` before it, and a label starts with at most one `_`. Label values and help are escaped.
- Families and labels are sorted by clean name, and series by their label values, all byte by byte. The overflow series comes last.

### When a page is refused
One fault costs the whole page. The call then fails with a `Problem` that names the component, the family and the first reason found. problem.stet lists the reasons, which come to these:
- Two different names conflict, because they clean to one spelling, as `db.queries` and `db_queries` do, or because one takes a histogram's `_bucket`, `_sum` or `_count` name.
- Two declarations of a family disagree on its kind, its bounds or its label names.
- A name is empty, or a label is repeated.
- A label cleans to `series_overflow`, or a histogram's label to `le`.
- A histogram's bounds aren't finite and rising.
- A count is negative, or a float counter is negative or NaN.
- A sample doesn't fit its family, or a pin has the wrong number of values.

## Pinning the combinations that matter
If an alert needs a combination's line, list it in the family's `pins`, with a value for each of the `labels`, in that order.

```stet
import local/metricspage { Component, Family, Sample }

const requests = Family { name: "requests", kind: :counter, labels: ["path"], pins: [["/pay"]] }

fn main() {
  var web = Component { name: "web" }
  web.add(requests, [
    Sample { labels: ["/a"], value: :count(1) },
    Sample { labels: ["/b"], value: :count(2) },
    Sample { labels: ["/c"], value: :count(3) },
    Sample { labels: ["/pay"], value: :count(4) },
  ])

  Console.print(metricspage.render([web], max_series: 3).text)
}
```
```text
# TYPE requests counter
requests{path="/a"} 1
requests{path="/pay"} 4
requests{series_overflow="true"} 5

```

A family has the pins of all its declarations, and a repeat counts once. In both calls, pinned combinations that have samples get their lines before any others do, in label order. The order of lines on the page doesn't change, and a pin with no sample writes no line and reserves nothing.

## Keeping lines from page to page
`render_with_memory` also takes the `Memory` of the last page, and returns the next one. Start with `Memory()`, and after a Problem, keep the old memory. Its `wait` is how many pages in a row a series, a pin or a limit may be missing before it's forgotten.

```stet
import local/metricspage { Component, Family, Memory, Sample }

const requests = Family { name: "requests", kind: :counter, labels: ["path"] }

fn main() {
  scrapes: List<List<(Text, Int)>> = [
    [("/b", 1000), ("/c", 500), ("/d", 700)],
    [("/b", 1000), ("/c", 500), ("/d", 700), ("/e", 1)],
    [("/a", 1), ("/b", 1000), ("/c", 500), ("/d", 700), ("/e", 1)],
  ]

  var memory = Memory()
  for counts in scrapes {
    var web = Component { name: "web" }
    web.add(requests, counts.map(((path, n)) => Sample { labels: [path], value: :count(n) }))

    (page, next) = metricspage.render_with_memory([web], max_series: 3, memory, wait: 1)
    memory = next
    Console.print(page.text)
    for fold in page.folds { Console.print("folded {fold.combinations}, lost {fold.lost}") }
  }
}
```
```text
# TYPE requests counter
requests{path="/b"} 1000
requests{path="/c"} 500
requests{path="/d"} 700

# TYPE requests counter
requests{path="/b"} 1000
requests{path="/d"} 700
requests{series_overflow="true"} 501

folded [["/c"], ["/e"]], lost [["/c"]]
# TYPE requests counter
requests{path="/b"} 1000
requests{path="/d"} 700
requests{series_overflow="true"} 502

folded [["/a"], ["/c"], ["/e"]], lost []
```

### How places are dealt
A combination of label values has its own line when it holds a *place*, and it's *present* if a component has a sample for it. In each family, places go in this order:
1. Pinned combinations that are present, in label order.
2. Other holders that are present, in the order in which they got their places.
3. Holders that are absent, in that same order. They write no line. One that has been absent for more than `wait` pages in a row, counting this one, is forgotten first. If its whole family is missing, it's absent too.
4. Newcomers, which are present, hold no place, and weren't folded on the last page. The largest goes first, by its counter's value or its histogram's count, after merging. Ties, and all gauges, go in label order.

A family has as many places as its limit, or one fewer if anything present would then be folded. Whatever is present and gets no place is folded, and an absent holder that gets none is forgotten. A fold's `lost` lists the holders that this page folded, in label order, including any that made room for a pin.

A pinned combination that gets a place is a holder like any other. Its place is saved for the wait, and if it's unpinned, it ranks by when it got that place.

### What's folded stays folded
A folded combination stays folded while it's present, even if a place comes free or the limit rises, since otherwise the overflow series would fall. So a family may fold while it's under its limit.

Only a pin can free it. Its counts then leave the overflow series with it, so a family's folded pins are only freed when that's *safe*, which is when it leaves no overflow line lower than on the last page, other than a line that would be lower even with none of them freed. That covers integer and float counters, and a histogram's bucket and count lines, but not gauges or a histogram's sum. An overflow series that would vanish counts as zero.

If it's safe to free all of a family's folded pins that are present, they're all freed. Otherwise they're taken in label order, and each is freed if that's safe together with those already freed. The rest are tried again on the next page.

### What the memory keeps
A page can't tell a declaration that was changed from a component that's missing. So a pin stays in force until no declaration has listed it for more than `wait` pages in a row, counting this one and any that lack the whole family. So does the family's own limit, as last declared, while no declaration gives one. A limit that's declared on this page replaces it at once, higher or lower. A fold's `max_series` is the limit in force.

The memory knows a family by its clean name and clean label names, in whatever order they're declared. If those labels change, the family starts afresh, and its old limit and pins are forgotten too. The memory has only the holders, the pins and limits in force, and the last page's folded combinations and overflow values, so it doesn't grow with time. Using a memory doesn't change it.

## Warnings
A collector reads a counter that falls as one that has restarted, and a jump as new events. Either gives a wrong rate.

### In both calls
- **One component's restart looks like a restart of the whole merged line.** If two components give 1000000 and 5, and then 1000001 and 0, their line falls from 1000005 to 1000001, and a collector counts a million requests where there was one. Leaving a component out of a page has the same effect. To avoid it, give each component its own value of a label such as `component`, with a limit that has room for them all, since the overflow series merges whatever is folded. Or keep passing a missing component's last counts, and add them to its new ones after a restart.
- **Pins don't raise the limit.** Leave a place for each, and one for the overflow series, or the last pins in label order are folded.
- **Each repeat of a declaration repeats the cost of its pins,** in time and in RAM. If you add a family many times, give a long list of pins in just one of its declarations.
- **Names written wholly outside ASCII clean to underscores, so they easily conflict.** A counter named `请求` is written as `__`, and adding one named `错误` then costs the whole page.

### With `render`
- **The overflow series can jump or fall as combinations come and go,** since each page is folded afresh. Use it only as a sign that the limit was passed.

### With a memory
- **The overflow series can still fall.** Once a folded combination is absent, it's forgotten, and its counts leave the overflow series. Keep passing a counter's samples for as long as you want its rate.
- **The overflow series can jump** when a holder is folded and brings its whole count along. That holder is in the fold's `lost`.
- **`lost` doesn't explain every jump.** A holder that loses its place while it's absent is just forgotten, even within the wait. If it comes back and is folded, it brings its whole count as a newcomer, and no page lists it as lost. It does show up as new in the fold's `combinations`, so compare those with the last page's.
- **A busy combination that's pinned after it was folded may stay folded for a long time,** so pin it before then. To give it a line at once, pass an empty memory.
- **Passing an empty memory deals the places afresh,** which may make the overflow series fall once.
- **Removing a pin or a family's limit has no effect until the wait is over.**
- **If the component with a family's lowest limit misses a page, another's higher limit applies at once.** A newcomer may then get a line, which it loses when that component is back.

## What's proved
These follow from the claims on `render` and `render_with_memory`, and cover both unless they name one. They go from the components' samples to the page's text and report, and `Component.add` is proved to keep all that it's given. The terms that they use are in rules/, apart from those for spellings in names.stet and a few that sit beside the memory's types. The lemmas are in proofs/.
- **No series appears twice.** No two lines of the text have the same name and labels. For a histogram, this supposes that Stet prints different bounds differently, which is only tested.
- **Each family's lines stay together,** with its `# HELP` and `# TYPE` lines. No name, label value or help text adds a line.
- **Names that clean to one spelling never give a page.** That covers families, a histogram's `_bucket`, `_sum` and `_count` names, and the labels of one family. If nothing else is wrong, the Problem is a conflict, and a conflict that's reported has two different names that were declared, and the spelling that they'd share.
- **Input is refused just for the reasons above,** under When a page is refused. Anything else gets a page.
- **No count is lost or invented.** For an integer counter and for each bucket, a family's series add up to exactly what its components' samples do. A series that's kept has just its own samples' counts, and each label value is under the label that it was given for.
- **Each bucket line is the running total** up to its bound, and the last one equals `_count`.
- **A family keeps to its limit,** which is the lowest that's declared, or else one that the memory keeps in force, or else the page's. The report gives that limit. `render` folds nothing unless it's over. Each combination of label values that's present is either kept or reported as folded, once and in order, and no other is.
- **Pins go first.** A family has just the pins that its declarations list, each value under the label that it was given for, and those that the memory keeps in force. `render` keeps the pinned combinations and then the others, each in label order. With a memory, a pinned combination is only folded if every place went to an earlier pin, or if the memory has it as folded already. It's only tested that the memory never marks a combination as folded by mistake.
- **With a memory, a pin or a family's limit lasts for the wait.** On a page that has the family, one that's left out is in force just if the memory has it with fewer absences than the wait, and for a limit, no other is declared. The next memory has it with one more absence, or with none if it was declared. Pages that lack the whole family, and a change of its labels, are only tested.
- **With a memory, folded stays folded unless it's pinned.** Take two pages in a row, where the second is given the first's memory, and a family with the same labels on both. What the first folded has no line of its own on the second, unless it's pinned there.
- **With a memory, no integer line falls while the samples only grow.** Take two such pages, and a family with the same labels, kind and bounds on both. If its combinations all stay and none of their counts falls, then no integer counter, bucket or `_count` line is lower on the second, whatever the limits, waits and pins. A combination's line may go, if it's folded, but the overflow series only goes if its counts were all zero. Float counters are only tested, and `_sum` lines aren't covered. The claim is in proved.stet.
- **The page has each declared family once,** in order of clean name, and nothing else. Names are cleaned as described above.
- **No input makes either call panic,** as long as there's enough RAM and Stet's own libraries work as they say. One check is left to run time: that a series' counts add up within 128 bits. To fail it, you'd have to pass in 2^64 separate counts. A limit below 1 isn't a `SeriesLimit`, and a negative wait isn't a `Wait`, so check one that comes from a setting with `SeriesLimit.of` or `Wait.of`.

The proofs stop at the text, and take its format from rules/lines.stet. They don't show that a collector reads it that way.

## What's only tested
- Each line of a gauge, a float counter or a histogram's sum has just its own samples, combined by its family's rule. A sum is rounded once, and a float or a bound reads back exactly.
- The order of the input doesn't change the page, the report or the next memory.
- With a memory, unpinned combinations get places in the order given above, so a holder keeps its line and nothing is folded without need.
- With a memory, no float counter's line falls while its samples only grow, and freeing pins is safe on a page where some samples shrink or go.
- Leaving out a pin, or a family's only limit, for no longer than the wait changes no page.
- The right folded pins are freed, the report's `lost` has the right holders, and the memory forgets the right places.
- Both calls give the very same Problem. It's proved that they refuse the same input.
- A family's help comes from its components, and has each of their wordings once.
- A Problem has the right component and wording, and doesn't depend on label values. Its family and reason are only proved for a conflict.

The tests compare generated pages, and runs of pages, with a plain model, and read them back with a strict reader of their own. No real collector has read one. test/large.stet renders a million series, which takes a little over a second, or two to three with a memory of as many. A thousand pins add about a tenth, even if they're late and are tried one by one.
