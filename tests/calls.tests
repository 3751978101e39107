// Makes the README's calls that the demo doesn't. The tests beside the code can see private names,
// so they'd still pass if a user could no longer make these.
import conformal {
  BadExample, Cutoff, Fault, LabelPredictor, Millionths, RangePredictor, Step, StepChoice,
}
import ../helpers { example, predicted_at }

test "a user can read a coverage, and pick a cutoff from scores of their own" {
  coverage = conformal.read_coverage("0.75") else panic("it's a coverage")
  expect conformal.examples_needed(coverage) == 3 and conformal.rank(4, coverage) == 4
  expect conformal.cutoff_of([2.0, 9.0, 4.0], coverage)
    == Cutoff { score: 9.0, rank: 3, example_count: 3 }
  expect conformal.cutoff_of([F64.nan()], coverage) fails BadExample {
    index: 0,
    fault: Fault.not_a_number,
  }
}

test "a user can look into a cutoff, a range and a tally" {
  examples = predicted_at(0.0, [1.0, 2.0, 3.0, 4.0])
  predictor = RangePredictor.calibrate(examples[..1], 0.5)
  expect not predictor.cutoff().has_too_few_examples()
  expect LabelPredictor.calibrate([], 0.5).cutoff().has_too_few_examples()

  range = predictor.predict(10.0)
  expect range.width() == 2.0 and not range.is_unbounded()

  tally = predictor.audit(examples).overall
  expect tally.rate() == 0.25 and tally.mean_size() == 2.0
}

test "a user can ask what a shape needs, and read each end's cutoff" {
  expect conformal.examples_needed(0.5, :separate_ends) == 3
  expect conformal.rank(3, 0.5, :separate_ends) == 3

  examples = predicted_at(0.0, [-1.0, 2.0, 3.0])
  predictor = RangePredictor.calibrate(examples, 0.5, shape: :separate_ends)
  expect predictor.lower_cutoff() == Cutoff { score: 1.0, rank: 3, example_count: 3 }
  expect predictor.upper_cutoff() == Cutoff { score: 3.0, rank: 3, example_count: 3 }
}

test "a step is above 0 and at most a billion, with up to six places" {
  expect conformal.read_step(each("0", "-1", "0.0000001", "1000000001", "1000000000.000001", ""))
    is none
  expect conformal.read_step("0.000001") == Step(0.000001)
  expect conformal.read_step("1000000000") == Step(1_000_000_000)
  expect Step.of(Millionths(each(0, -1, 1_000_000_001))) is none
}

fn range_for_setting(setting: Str?) -> Text {
  var step: StepChoice = none
  if setting is some(text) { step = conformal.read_step(text) else return "bad step" }
  minutes = RangePredictor.calibrate([example(30.0, 33.75)], 0.5, step: step)
  "{minutes.predict(45.5)}"
}

test "a setting that may be absent gives a step, no step or a refusal" {
  expect range_for_setting("1") == "41 to 50"
  expect range_for_setting(none) == "41.75 to 49.25"
  expect range_for_setting(each("1,000", "1 ", "")) == "bad step"
}
