// Sets of labels for a model that picks among them. The model gives each label a weight, which is
// higher if it's more likely: a probability, a logit or a count of votes. A label is its position
// among the weights, counting from 0.

part of conformal

// The weights that the model gave for something it wasn't trained on, and the true label.
pub data LabelExample { weights: List<F64>, label: Int, group: Text = "" }

// Turns a model's weights into sets of labels. It keeps none of the examples.
pub type LabelPredictor { cutoffs: Cutoffs }

// Learns how little weight the model tends to give the true label. It fails if a weight is NaN, or
// if a true label isn't the position of a weight.
pub fn LabelPredictor.calibrate(
  examples: [LabelExample],
  coverage: Coverage,
  grouping: Grouping = :pooled,
) -> LabelPredictor fails BadExample {
  claim succeeds == examples.all(e => e.is_valid())
  claim if fails bad { is_first_bad(bad, examples.map(e => e.fault())) }
  claim if succeeds {
    every group: Text {
      peers = examples.filter(e => is_peer(e.group, group, grouping))
      is_cutoff(result.cutoff(group), peers.map(e => -e.true_weight()), coverage)
    }
  }

  check_label_examples(examples)
  scored = examples.map(example => example.scored())
  proof scores_are_of_peers(examples, scored, grouping, e => e.group, e => -e.true_weight())
  LabelPredictor { cutoffs: Cutoffs.pick(scored, coverage, grouping) }
}

// Returns the cutoff that a group's predictions get, and how many examples it came from.
pub fn LabelPredictor.cutoff(self, group: Str = "") -> Cutoff { @cutoffs.for_group(group) }

// Returns the labels that have enough weight, in rising order of position. There may be none. It
// fails if a weight is NaN.
pub fn LabelPredictor.predict(self, weights: [F64], group: Str = "") -> List<Int> fails Fault {
  claim fails == weights.any(weight => weight.is_nan())
  claim if fails { fails :not_a_number }
  claim if succeeds {
    every label: Int {
      result.has(label) == (0 <= label < weights.size and -weights[label] <= @cutoff(group).score)
    }
  }

  claim if succeeds { is_rising(result) }

  if weights.any(weight => weight.is_nan()) { fail :not_a_number }
  labels_within(weights, @cutoff(group).score)
}

// Counts how often later true labels were in their sets. Don't use the calibration examples, which
// always look good. It fails as `calibrate` does.
pub fn LabelPredictor.audit(self, examples: [LabelExample]) -> Audit fails BadExample {
  claim succeeds == examples.all(e => e.is_valid())
  claim if fails bad { is_first_bad(bad, examples.map(e => e.fault())) }
  claim if succeeds { is_audit(result, examples.map(e => @judge(e))) }

  check_label_examples(examples)
  Audit.of(examples.map(example => @judge(example)))
}

fn LabelPredictor.judge(self, example: LabelExample) -> Verdict {
  claim result.group == example.group
  claim if example.is_valid() {
    is_covered = -example.weights[example.label] <= @cutoff(example.group).score
    result.landing == if is_covered { :covered } else { :not_in_set }
  }

  claim result.size == F64(example.weights.count(w => -w <= @cutoff(example.group).score))

  labels = labels_within(example.weights, @cutoff(example.group).score)
  Verdict {
    group: example.group,
    landing: if labels.has(example.label) { :covered } else { :not_in_set },
    size: F64(labels.size),
  }
}

fn labels_within(weights: [F64], cutoff: F64) -> List<Int> {
  claim every label: Int {
    result.has(label) == (0 <= label < weights.size and -weights[label] <= cutoff)
  }

  claim is_rising(result)
  claim result.size == weights.count(weight => -weight <= cutoff)

  var labels = List<Int>()
  for label, weight in weights {
    if weight_score(weight) <= cutoff { labels.push(label) }
  }

  labels
}

// Each label is greater than those before it, so none is there twice.
spec fn is_rising(labels: [Int]) -> Bool {
  every i in 0..labels.size {
    every j in 0..i { labels[j] < labels[i] }
  }
}

// This ranks as the usual 1 - probability does, but never rounds, so tiny weights stay distinct.
fn weight_score(weight: F64) -> F64 { -weight }

fn LabelExample.scored(self) -> Scored {
  proved require 0 <= @label < @weights.size

  Scored { group: @group, score: weight_score(@weights[@label]) }
}

// The weight that the model gave the true label. An example that has none is refused.
pub spec fn LabelExample.true_weight(self) -> F64 { @weights.get(@label) else F64.nan() }

spec fn LabelExample.is_valid(self) -> Bool {
  0 <= @label < @weights.size and every weight in @weights { not weight.is_nan() }
}

// What's wrong with an example. A NaN is named before a true label that has no weight.
spec fn LabelExample.fault(self) -> Fault? {
  if @is_valid() { return none }
  if any weight in @weights { weight.is_nan() } { :not_a_number } else { :no_such_label }
}

fn check_label_examples(examples: [LabelExample]) fails BadExample {
  claim succeeds == examples.all(e => e.is_valid())
  claim if fails bad { is_first_bad(bad, examples.map(e => e.fault())) }

  for index, example in examples {
    if example.weights.any(weight => weight.is_nan()) {
      fail BadExample { index, fault: :not_a_number }
    }

    if example.weights.get(example.label) is none {
      fail BadExample { index, fault: :no_such_label }
    }
  }
}
