// Laws that span several calls. Each is a claim on a function that makes the calls as a user would.
// This isn't a `pub module`, so the package's users can't import it.
import ./conformal {
  Coverage, Grouping, LabelExample, LabelPredictor, NumberExample, Range, RangePredictor, Cutoff,
  cutoff_of, is_cutoff,
}

part proofs/left_out

// The number of units in a coverage of 1. The laws don't take this from the code that they judge.
const full_units = Coverage(1).units

pub fn higher_coverage_never_shrinks_a_range(
  examples: [NumberExample],
  lower: Coverage,
  higher: Coverage,
  grouping: Grouping,
  prediction: F64,
  group: Text,
) -> Bool {
  require lower <= higher
  claim if succeeds { result }

  at_lower = RangePredictor.calibrate(examples, lower, grouping)
  at_higher = RangePredictor.calibrate(examples, higher, grouping)
  prove at_lower.cutoff(group).score <= at_higher.cutoff(group).score
  proof rounding_keeps_order(
    prediction,
    at_lower.cutoff(group).score,
    at_higher.cutoff(group).score,
  )

  narrow = at_lower.predict(prediction, group)
  wide = at_higher.predict(prediction, group)
  wide.low <= narrow.low and narrow.high <= wide.high
}

spec fn widens(prediction: F64, small: F64, large: F64) -> Bool {
  not (small <= large)
    or (prediction - large <= prediction - small and prediction + small <= prediction + large)
}

proof fn rounding_keeps_order(prediction: F64, small: F64, large: F64) {
  claim if prediction.is_finite() { widens(prediction, small, large) }
}

pub fn higher_coverage_never_removes_a_label(
  examples: [LabelExample],
  lower: Coverage,
  higher: Coverage,
  grouping: Grouping,
  weights: [F64],
  group: Text,
) -> Bool {
  require lower <= higher
  claim if succeeds { result }

  at_lower = LabelPredictor.calibrate(examples, lower, grouping)
  at_higher = LabelPredictor.calibrate(examples, higher, grouping)
  prove at_lower.cutoff(group).score <= at_higher.cutoff(group).score

  fewer = at_lower.predict(weights, group)
  more = at_higher.predict(weights, group)
  fewer.all(label => more.has(label))
}

// With n examples, even the largest score only promises a coverage of n / (n + 1).
spec fn are_too_few(count: Int, coverage: Coverage) -> Bool {
  count * full_units < (count + 1) * coverage.units
}

pub fn too_few_examples_give_an_unbounded_range(
  examples: [NumberExample],
  coverage: Coverage,
  grouping: Grouping,
  prediction: F64,
  group: Text,
) -> Range {
  spec count = examples.count(e => grouping == :pooled or e.group == group)
  claim if succeeds and are_too_few(count, coverage) {
    result.low == -F64.infinity() and result.high == F64.infinity()
  }

  predictor = RangePredictor.calibrate(examples, coverage, grouping)
  predictor.predict(prediction, group)
}

pub fn too_few_examples_give_every_label(
  examples: [LabelExample],
  coverage: Coverage,
  grouping: Grouping,
  weights: [F64],
  group: Text,
) -> List<Int> {
  spec count = examples.count(e => grouping == :pooled or e.group == group)
  claim if succeeds and are_too_few(count, coverage) {
    every label in 0..weights.size { result.has(label) }
  }

  LabelPredictor.calibrate(examples, coverage, grouping).predict(weights, group)
}

// Says whether `part` of `count` examples and one new one is at least the coverage.
spec fn reaches(part: Int, count: Int, coverage: Coverage) -> Bool {
  part * full_units >= (count + 1) * coverage.units
}

// Take a test that only gets easier as the score rises. The cutoff fails it just when enough of the
// scores do.
proof fn cutoff_decides(
  cutoff: Cutoff,
  scores: [F64],
  coverage: Coverage,
  passes: fn(F64) -> Bool,
) {
  require is_cutoff(cutoff, scores, coverage), passes(F64.infinity())
  require every s in scores {
    if passes(cutoff.score) {
      passes(s) or s < cutoff.score
    } else {
      not (passes(s) and s <= cutoff.score)
    }
  }

  claim passes(cutoff.score) != reaches(scores.count(s => not passes(s)), scores.size, coverage)
}

// This is why the coverage holds. If a new example is drawn like the others, it's as likely to take
// any place in their order, and at most 1 - coverage of those places are this far back.
pub fn only_an_outlier_misses_its_range(
  examples: [NumberExample],
  coverage: Coverage,
  grouping: Grouping,
  prediction: F64,
  outcome: F64,
  group: Text,
) -> Bool {
  require outcome.is_finite()
  spec errors = examples.filter(e => grouping == :pooled or e.group == group).map(e => e.error())
  spec smaller = errors.count(error => not (prediction - error <= outcome <= prediction + error))
  claim if succeeds { result != reaches(smaller, errors.size, coverage) }

  predictor = RangePredictor.calibrate(examples, coverage, grouping)
  range = predictor.predict(prediction, group)
  spec cutoff = predictor.cutoff(group)
  prove every e in examples { e.error() >= 0.0 }
  prove every error in errors { not error.is_nan() }
  prove every error in errors {
    widens(prediction, error, cutoff.score) and widens(prediction, cutoff.score, error)
  } by {
    rounding_keeps_order(prediction, error, cutoff.score)
    rounding_keeps_order(prediction, cutoff.score, error)
  }

  proof cutoff_decides(cutoff, errors, coverage, e => prediction - e <= outcome <= prediction + e)
  range.has(outcome)
}

pub fn only_an_outlier_misses_its_set(
  examples: [LabelExample],
  coverage: Coverage,
  grouping: Grouping,
  weights: [F64],
  label: Int,
  group: Text,
) -> Bool {
  require 0 <= label < weights.size
  spec scores =
    examples.filter(e => grouping == :pooled or e.group == group).map(e => -e.true_weight())
  spec smaller = scores.count(score => not (-weights[label] <= score))
  claim if succeeds { result != reaches(smaller, scores.size, coverage) }

  predictor = LabelPredictor.calibrate(examples, coverage, grouping)
  labels = predictor.predict(weights, group)
  prove every score in scores { not score.is_nan() }
  proof cutoff_decides(predictor.cutoff(group), scores, coverage, score => -weights[label] <= score)
  labels.has(label)
}

// A range is of no use if it's wider than it has to be. Take any margin that's narrower than the
// cutoff: too few outcomes were closer than that to their predictions. This goes by plain
// distances, so it doesn't depend on how an error is rounded.
pub fn no_narrower_margin_would_do(
  examples: [NumberExample],
  coverage: Coverage,
  grouping: Grouping,
  margin: F64,
  group: Text,
) -> Cutoff {
  spec peers = examples.filter(e => grouping == :pooled or e.group == group)
  spec closer = peers.count(e => (e.outcome - e.prediction).abs() < margin)
  claim if succeeds and margin < result.score { not reaches(closer, peers.size, coverage) }

  RangePredictor.calibrate(examples, coverage, grouping).cutoff(group)
}

// The same scores have only one cutoff.
proof fn cutoff_is_unique(first: Cutoff, second: Cutoff, scores: [F64], coverage: Coverage) {
  require is_cutoff(first, scores, coverage), is_cutoff(second, scores, coverage)
  claim first.score == second.score

  prove first.rank == second.rank
}

// Other groups' examples can be added, removed or changed, and this group is told the same.
pub fn other_groups_never_change_a_range(
  before: [NumberExample],
  after: [NumberExample],
  coverage: Coverage,
  prediction: F64,
  group: Text,
) -> Bool {
  spec own = before.filter(e => e.group == group)
  spec is_unchanged = identical(own, after.filter(e => e.group == group))
  claim if succeeds and is_unchanged { result }

  first = RangePredictor.calibrate(before, coverage, :per_group)
  second = RangePredictor.calibrate(after, coverage, :per_group)
  prove if is_unchanged { first.cutoff(group).score == second.cutoff(group).score } by {
    cutoff_is_unique(first.cutoff(group), second.cutoff(group), own.map(e => e.error()), coverage)
  }

  proof rounding_keeps_order(prediction, first.cutoff(group).score, second.cutoff(group).score)
  proof rounding_keeps_order(prediction, second.cutoff(group).score, first.cutoff(group).score)
  first.predict(prediction, group) == second.predict(prediction, group)
}

pub fn other_groups_never_change_a_set(
  before: [LabelExample],
  after: [LabelExample],
  coverage: Coverage,
  weights: [F64],
  label: Int,
  group: Text,
) -> Bool {
  spec own = before.filter(e => e.group == group)
  spec is_unchanged = identical(own, after.filter(e => e.group == group))
  claim if succeeds and is_unchanged { result }

  first = LabelPredictor.calibrate(before, coverage, :per_group)
  second = LabelPredictor.calibrate(after, coverage, :per_group)
  spec scores = own.map(e => -e.true_weight())
  prove if is_unchanged { first.cutoff(group).score == second.cutoff(group).score } by {
    cutoff_is_unique(first.cutoff(group), second.cutoff(group), scores, coverage)
  }

  first.predict(weights, group).has(label) == second.predict(weights, group).has(label)
}

// This is the promise of coverage. Leave each of a group's examples out in turn, calibrate on all
// the rest, and count how many are in their sets. If any of them is as likely as another to be the
// new one, the share that's counted is its chance of being covered.
pub fn enough_left_out_labels_are_covered(
  examples: [LabelExample],
  coverage: Coverage,
  grouping: Grouping,
  group: Text,
) -> Int {
  spec peers = examples.filter(e => grouping == :pooled or e.group == group)
  claim if succeeds { result * full_units >= peers.size * coverage.units }
  claim if succeeds { result <= peers.size }

  _ = LabelPredictor.calibrate(examples, coverage, grouping)  // This refuses any bad example.
  spec scores = peers.map(e => -e.true_weight())
  prove every score in scores { not score.is_nan() }
  proof enough_are_not_outliers(scores, coverage)

  var covered = 0
  for at, new in examples {
    invariant covered <= examples[..at].count(e => grouping == :pooled or e.group == group)
    invariant covered >= examples[..at].count(
      e => (grouping == :pooled or e.group == group)
        and not is_outlier(-e.true_weight(), scores, coverage)
    )

    if grouping == :per_group and new.group != group { continue }
    predictor = LabelPredictor.calibrate(examples[..at] + examples[at + 1..], coverage, grouping)
    proof is_within_cutoff_of_others(
      examples,
      at,
      e => grouping == :pooled or e.group == group,
      e => -e.true_weight(),
      predictor.cutoff(group),
      coverage,
    )
    if predictor.predict(new.weights, group).has(new.label) { covered += 1 }
  }

  covered
}

// The same promise for ranges.
pub fn enough_left_out_outcomes_are_covered(
  examples: [NumberExample],
  coverage: Coverage,
  grouping: Grouping,
  group: Text,
) -> Int {
  spec peers = examples.filter(e => grouping == :pooled or e.group == group)
  claim if succeeds { result * full_units >= peers.size * coverage.units }
  claim if succeeds { result <= peers.size }

  _ = RangePredictor.calibrate(examples, coverage, grouping)  // This refuses any bad example.
  spec errors = peers.map(e => e.error())
  prove every e in examples { e.error() >= 0.0 }
  prove every error in errors { not error.is_nan() }
  proof enough_are_not_outliers(errors, coverage)

  var covered = 0
  for at, new in examples {
    invariant covered <= examples[..at].count(e => grouping == :pooled or e.group == group)
    invariant covered >= examples[..at].count(
      e => (grouping == :pooled or e.group == group) and not is_outlier(e.error(), errors, coverage)
    )

    if grouping == :per_group and new.group != group { continue }
    predictor = RangePredictor.calibrate(examples[..at] + examples[at + 1..], coverage, grouping)
    proof is_within_cutoff_of_others(
      examples,
      at,
      e => grouping == :pooled or e.group == group,
      e => e.error(),
      predictor.cutoff(group),
      coverage,
    )
    proof rounding_keeps_order(new.prediction, new.error(), predictor.cutoff(group).score)
    if predictor.predict(new.prediction, group).has(new.outcome) { covered += 1 }
  }

  covered
}

// Says whether a number is accepted, but too large for the prover to follow its rounding.
fn is_huge(number: F64) -> Bool { number.is_finite() and number.abs() > 1e59 }

// The laws above only speak of calls that return, so a new `require` or `panic` would leave them
// true. These three say that each call gives an answer or a failure.
pub fn ranges_never_panic(
  examples: [NumberExample],
  coverage: Coverage,
  grouping: Grouping,
  later: [NumberExample],
  prediction: F64,
  group: Text,
) {
  require not examples.any(e => is_huge(e.prediction) or is_huge(e.outcome))
  claim never panics

  predictor = RangePredictor.calibrate(examples, coverage, grouping)
  _ = predictor.predict(prediction, group)
  _ = predictor.audit(later)
}

pub fn sets_never_panic(
  examples: [LabelExample],
  coverage: Coverage,
  grouping: Grouping,
  later: [LabelExample],
  weights: [F64],
  group: Text,
) {
  claim never panics

  predictor = LabelPredictor.calibrate(examples, coverage, grouping)
  _ = predictor.predict(weights, group)
  _ = predictor.audit(later)
}

pub fn cutoffs_never_panic(scores: [F64], coverage: Coverage) {
  claim never panics

  _ = cutoff_of(scores, coverage)
}
