// Returns examples whose true labels got these probabilities.
fn true_label_got(probabilities: [F64]) -> List<LabelExample> {
  probabilities.map(p => LabelExample { weights: [1.0 - p, p], label: 1 })
}

test "a set has the labels with at least the weight at the rank" {
  examples = true_label_got([0.9, 0.2, 0.7, 0.3])
  weights = [0.3, 0.05, 0.45, 0.2]
  expect LabelPredictor.calibrate(examples, 0.6).predict(weights) == [0, 2]
  expect LabelPredictor.calibrate(examples, 0.8).predict(weights) == [0, 2, 3]
}

test "a set is empty if no label has enough weight" {
  expect LabelPredictor.calibrate(true_label_got([0.9]), 0.5).predict([0.5, 0.5]).is_empty()
}

test "too few examples give every label" {
  predictor = LabelPredictor.calibrate(true_label_got(List.filled(each(0..9), 1.0)), 0.9)
  expect predictor.predict([1.0, 0.0, -F64.infinity()]) == [0, 1, 2]
}

test "tiny probabilities aren't rounded into a tie" {
  expect LabelPredictor.calibrate(true_label_got([1e-30]), 0.5).predict([1e-31, 1e-30]) == [1]
}

test "weights may be logarithms, and differ in number" {
  examples = [
    LabelExample { weights: [-0.1, -2.4, -F64.infinity()], label: 0 },
    LabelExample { weights: [-0.3, -1.4], label: 1 },
  ]
  expect LabelPredictor.calibrate(examples, 0.6).predict([-1.5, -1.4, -3.0, -0.7]) == [1, 3]
}

test "a true label that the model ruled out gives an infinite cutoff, from enough examples" {
  ruled_out = LabelExample { weights: [0.0, -F64.infinity()], label: 1 }
  predictor = LabelPredictor.calibrate([ruled_out], 0.5)
  expect predictor.cutoff().score == F64.infinity()
  expect not predictor.cutoff().has_too_few_examples()
  expect predictor.predict([-F64.infinity(), -1.0]) == [0, 1]
}

test "a model that only names its guess gets that guess or every label" {
  examples = true_label_got([1.0, 1.0, 1.0, 0.0])
  expect LabelPredictor.calibrate(examples, 0.6).predict([0.0, 1.0, 0.0]) == [1]
  expect LabelPredictor.calibrate(examples, 0.8).predict([0.0, 1.0, 0.0]) == [0, 1, 2]
}

test "a set of many labels has each just once, in rising order" {
  weights = List.filled_by(1000, label => if label % 3 == 1 { 0.1 } else { 0.5 })
  labels = List.filled_by(1000, label => label)
  expect LabelPredictor.calibrate([], 0.5).predict(weights) == labels
  expect LabelPredictor.calibrate(true_label_got([0.5]), 0.5).predict(weights)
    == labels.filter(label => label % 3 != 1)
}

test "a true label that has no weight is refused" {
  examples = true_label_got([0.5]) + [LabelExample { weights: [0.5, 0.5], label: each(-1, 2) }]
  expect LabelPredictor.calibrate(examples, 0.5) fails BadExample {
    index: 1,
    fault: :no_such_label,
  }
}

test "a NaN is refused as the weight of any label" {
  weights: List<F64> = [0.5, F64.nan()]
  expect LabelPredictor.calibrate([LabelExample { weights, label: 0 }], 0.5) fails BadExample {
    index: 0,
    fault: :not_a_number,
  }

  expect LabelPredictor.calibrate([], 0.5).predict(weights) fails :not_a_number
}

test "a failure names the first bad example, and a NaN before a missing label" {
  (weight, fault) = each((F64.nan(), Fault.not_a_number), (0.5, Fault.no_such_label))
  examples = true_label_got([0.5])
    + [LabelExample { weights: [0.5, weight], label: 2 }]
    + true_label_got([0.5, F64.nan()])
  expected = BadExample { index: 1, fault }
  expect LabelPredictor.calibrate(examples, 0.5, each(Grouping.all)) fails expected
  expect LabelPredictor.calibrate([], 0.5).audit(examples) fails expected
}
