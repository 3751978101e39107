// The claims describe a group by filtering all the examples. Code that did the same would be proved
// too, but would take ten billion steps here, which is far more than a test is allowed.
import conformal { LabelExample, LabelPredictor, NumberExample, RangePredictor }

const group_count = 100_000

test "ranges are calibrated and audited for very many groups" {
  examples = List.filled_by(group_count, i => NumberExample {
    prediction: 0.0,
    outcome: F64(i),
    group: "{i}",
  })

  audit = RangePredictor.calibrate(examples, 0.5, :per_group).audit(examples)
  expect audit.groups.size == group_count and audit.overall.covered == group_count
  expect audit.groups["700"].mean_size() == 1400.0
}

test "separate ends with spreads are calibrated and audited for very many groups" {
  examples = List.filled_by(3 * group_count, i => NumberExample {
    prediction: 0.0,
    outcome: F64(i),
    group: "{i / 3}",
    spread: 4.0,
  })

  audit = RangePredictor.calibrate(examples, 0.5, :per_group, :separate_ends).audit(examples)
  expect audit.groups.size == group_count and audit.overall.covered == 3 * group_count
  expect audit.overall.mean_size() == 2.0
}

test "sets are calibrated and audited for very many groups" {
  examples = List.filled_by(group_count, i => LabelExample {
    weights: [F64(i), -1.0],
    label: 0,
    group: "{i}",
  })

  audit = LabelPredictor.calibrate(examples, 0.5, :per_group).audit(examples)
  expect audit.groups.size == group_count and audit.overall.covered == group_count
  expect audit.overall.mean_size() == 1.0
}
