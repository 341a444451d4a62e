// Says why a page couldn't be written.

// `family` is the name as it was declared, before any cleaning.
pub data Problem { component: Text, family: Text, reason: Reason }

pub type Reason =
  | empty_name
  | empty_label
  | repeated_label(Text)
  | reserved_label(Text)
  | invalid_bounds
  | name_conflict(Conflict)
  | label_conflict(Conflict)
  // These hold the name of the component that declared the family another way.
  | different_kind(Text)
  | different_bounds(Text)
  | different_labels(Text)
  // These hold the sample's position in its Metric, since its label values may be private.
  | wrong_label_count(Int)
  | wrong_value_kind(Int)
  | wrong_bucket_count(Int)
  | invalid_count(Int)
  // Holds the pin's position in its Family, for the same reason.
  | wrong_pin_size(Int)

// Two different names that would have the same spelling on the page. A histogram's spellings
// include those that end in `_bucket`, `_sum` and `_count`.
pub data Conflict { first: Text, second: Text, spelling: Text }

Conflict is Shown {
  fn text(self) -> Text {
    "\"{@first}\" and \"{@second}\" would both be written as {@spelling}"
  }
}

Problem is Shown {
  fn text(self) -> Text {
    "family \"{@family}\" of component \"{@component}\": {explain(@reason)}"
  }
}

fn explain(reason: Reason) -> Text {
  match reason {
    :empty_name => "its name is empty"
    :empty_label => "a label's name is empty"
    :repeated_label(label) => "it lists the label \"{label}\" twice"
    :reserved_label(label) => "the label \"{label}\" would be written as one that the page adds"
    :invalid_bounds => "its bounds have to be finite and rising (the +Inf bucket needs no bound)"
    :name_conflict(conflict) => "the names {conflict}"
    :label_conflict(conflict) => "the labels {conflict}"
    :different_kind(other) => "component \"{other}\" declares it as another kind"
    :different_bounds(other) => "component \"{other}\" declares it with other bounds"
    :different_labels(other) => "component \"{other}\" declares it with other labels"
    :wrong_label_count(at) => "samples[{at}] doesn't have one value for each label"
    :wrong_value_kind(at) => "samples[{at}] has a value for another kind of family"
    :wrong_bucket_count(at) => "samples[{at}] needs a count for each bound, and one more"
    :invalid_count(at) => "samples[{at}] has a count that's negative or NaN"
    :wrong_pin_size(at) => "pins[{at}] doesn't have one value for each label"
  }
}
