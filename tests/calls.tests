// Makes the README's calls that the demo doesn't. The tests beside the code can see private names,
// so they'd still pass if a user could no longer make these.
import conformal { BadExample, Cutoff, Fault, LabelPredictor, NumberExample, RangePredictor }

test "a user can read a coverage, and pick a cutoff from scores of their own" {
  coverage = conformal.read_coverage("0.75") else panic("it's a coverage")
  expect conformal.examples_needed(coverage) == 3 and conformal.rank(4, coverage) == 4
  expect conformal.cutoff_of([2.0, 9.0, 4.0], coverage)
    == Cutoff { score: 9.0, rank: 3, example_count: 3 }
  expect conformal.cutoff_of([F64.nan()], coverage) fails BadExample {
    index: 0,
    fault: Fault.not_a_number,
  }
}

test "a user can look into a cutoff, a range and a tally" {
  examples = [1.0, 2.0, 3.0, 4.0].map(outcome => NumberExample { prediction: 0.0, outcome })
  predictor = RangePredictor.calibrate(examples[..1], 0.5)
  expect not predictor.cutoff().has_too_few_examples()
  expect LabelPredictor.calibrate([], 0.5).cutoff().has_too_few_examples()

  range = predictor.predict(10.0)
  expect range.width() == 2.0 and not range.is_unbounded()

  tally = predictor.audit(examples).overall
  expect tally.rate() == 0.25 and tally.mean_size() == 2.0
}

test "a user can ask what a shape needs, and read each end's cutoff" {
  expect conformal.examples_needed(0.5, :separate_ends) == 3
  expect conformal.rank(3, 0.5, :separate_ends) == 3

  examples = [-1.0, 2.0, 3.0].map(outcome => NumberExample { prediction: 0.0, outcome })
  predictor = RangePredictor.calibrate(examples, 0.5, shape: :separate_ends)
  expect predictor.lower_cutoff() == Cutoff { score: 1.0, rank: 3, example_count: 3 }
  expect predictor.upper_cutoff() == Cutoff { score: 3.0, rank: 3, example_count: 3 }
}
