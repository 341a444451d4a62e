// Says why a page couldn't be written.

// `family` is the name as it was declared, before any cleaning.
pub data Problem { component: Text, family: Text, reason: Reason }

// A sample is named by its position in its Metric, since its label values may be private.
pub type Reason = wrong_label_count(Int) | negative_count(Int)

Problem is Shown {
  fn text(self) -> Text {
    "family \"{@family}\" of component \"{@component}\": {explain(@reason)}"
  }
}

fn explain(reason: Reason) -> Text {
  match reason {
    :wrong_label_count(at) => "samples[{at}] doesn't have one value for each label"
    :negative_count(at) => "samples[{at}] has a negative count"
  }
}
