import metricspage { Family, Kind, render }
import ./collector { collect }
import ./helpers { buckets, component, count, histogram, lines, number, refusal, text_of }

const infinity = F64.infinity()

// The value on the page when each number comes from a component of its own.
fn combined(kind: Kind, numbers: [F64]) -> Text {
  text = text_of(numbers.map(x => component("part", Family { name: "x", kind }, [number([], x)])))
  text.lines()[1].trim_prefix("x ")
}

test "gauges and float counters have their own TYPE lines" {
  var host = component("host", Family { name: "heat", kind: :gauge(:max), labels: ["cpu"] }, [
    number(["1"], -2.5),
    number(["0"], 40.0),
  ])
  host.add(Family { name: "cpu_seconds", kind: :float_counter }, [number([], 0.25)])

  expect text_of([host]) == lines([
    "# TYPE cpu_seconds counter",
    "cpu_seconds 0.25",
    "# TYPE heat gauge",
    `heat{cpu="0"} 40`,
    `heat{cpu="1"} -2.5`,
  ])
}

test combined {
  :gauge(:sum), [2.0, -7.0, 4.0]      => "-1"
  :gauge(:min), [2.0, -7.0, 4.0]      => "-7"
  :gauge(:max), [2.0, -7.0, 4.0]      => "4"
  :gauge(:sum), [1.0e21]              => "1e+21"
  :gauge(:sum), [-0.0]                => "0"
  :gauge(:sum), [infinity, 1.0]       => "+Inf"
  :gauge(:min), [1.0, -infinity]      => "-Inf"
  :gauge(:sum), [infinity, -infinity] => "NaN"
  :float_counter, [0.5, 0.25]         => "0.75"
}

test "a sum is rounded once, whatever its order" {
  numbers = each([1.0e100, 1.0, -1.0e100], [1.0, 1.0e100, -1.0e100], [1.0e100, -1.0e100, 1.0])
  expect combined(:gauge(:sum), numbers) == "1"
}

// What the page has for the sum of some numbers, which either share a series or are folded into
// one.
fn summed(kind: Kind, numbers: [F64], is_folded: Bool) -> Text {
  samples = List.filled_by(numbers.size, at => {
    labels: List<Text> = [if is_folded { "{at}" } else { "same" }]
    if kind is :histogram(_) {
      buckets(labels, [1], numbers[at])
    } else {
      number(labels, numbers[at])
    }
  })

  page = render([component("part", Family { name: "x", kind, labels: ["n"] }, samples)], 1)
  line = collect(page.text).first_where(line => line.name is "x" | "x_sum") else panic("no sum")
  line.value
}

test "each kind's sum is rounded once, whether it's merged or folded" {
  kind: Kind = each(:float_counter, :gauge(:sum), :histogram([]))

  // Each 1 is lost if it's added to 2^53 alone.
  large = 9007199254740992.0
  numbers = each([large, 1.0, 1.0], [1.0, large, 1.0], [1.0, 1.0, large])
  expect summed(kind, numbers, is_folded: each(false, true)) == "9007199254740994"
}

test "a sum doesn't overflow on the way to a finite total" {
  kind: Kind = each(:gauge(:sum), :histogram([]))
  most = F64.max_value()
  numbers = each([most, most, -most], [most, -most, most], [-most, most, most])
  expect summed(kind, numbers, is_folded: each(false, true)) == "1.7976931348623157e+308"
}

test "a finite number reads back exactly" (x: F64) {
  if not x.is_finite() { return }
  kind: Kind = each(:float_counter, :gauge(:min), :histogram([]))
  given = if kind is :float_counter { x.abs() } else { x }
  expect summed(kind, [given], is_folded: false).to_float() == given
}

test "a NaN is never hidden" {
  numbers = each([F64.nan(), 1.0], [1.0, F64.nan()])
  expect combined(:gauge(each(:sum, :min, :max)), numbers) == "NaN"
}

test "a sum that isn't finite says so, whether it's merged or folded" {
  kind: Kind = each(:gauge(:sum), :histogram([]))
  is_folded = each(false, true)
  most = F64.max_value()
  expect summed(kind, [1.0, F64.nan()], is_folded) == "NaN"
  expect summed(kind, [infinity, -infinity], is_folded) == "NaN"
  expect summed(kind, [-most, -most], is_folded) == "-Inf"
  expect summed(each(kind, :float_counter), [1.0, infinity], is_folded) == "+Inf"
  expect summed(each(kind, :float_counter), [most, most], is_folded) == "+Inf"
}

test "a float counter can't be negative or NaN" {
  sample = number([], each(-0.5, -infinity, F64.nan()))
  expect refusal([component("a", Family { name: "x", kind: :float_counter }, [sample])])
    == `family "x" of component "a": samples[0] has a count that's negative or NaN`
}

test "a value has to suit its family" {
  wrong = each(
    component("a", Family { name: "x", kind: :counter }, [number([], 1.0)]),
    component("a", Family { name: "x", kind: :float_counter }, [count([], 1)]),
    component("a", Family { name: "x", kind: :gauge(:sum) }, [count([], 1)]),
  )

  expect refusal([wrong])
    == `family "x" of component "a": samples[0] has a value for another kind of family`
}

test "components have to agree on a family's kind" {
  expect refusal([
    component("a", Family { name: "x", kind: :gauge(:sum) }),
    component("b", Family { name: "x", kind: each(:counter, :float_counter, :gauge(:max)) }),
  ]) == `family "x" of component "b": component "a" declares it as another kind`
}
