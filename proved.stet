// Laws that span several calls. Each is a claim on a function that makes the calls as a user would.
// This isn't a `pub module`, so the package's users can't import it.
import ./conformal {
  Audit, Coverage, Grouping, LabelExample, LabelPredictor, NumberExample, Range, RangePredictor,
  Cutoff, Shape, Side, Step, StepChoice, Tally, Verdict, cutoff_of, is_audit, is_cutoff, is_peer,
  is_shape_cutoff, is_tally, is_usable, margin_for, total_size_of,
}
import ./multiples { Multiples }
import ./rounding { multiplying_up_keeps_order }

part proofs/cutoffs, proofs/left_out, proofs/sides, proofs/sizes, proofs/steps

// The number of units in a coverage of 1. The laws don't take this from the code that they judge.
const full_units = Coverage(1).units

pub fn higher_coverage_never_shrinks_a_range(
  examples: [NumberExample],
  lower: Coverage,
  higher: Coverage,
  grouping: Grouping,
  prediction: F64,
  group: Text,
  shape: Shape = :symmetric,
  spread: F64? = none,
  step: StepChoice = none,
) -> Bool {
  require lower <= higher
  claim if succeeds { result }

  at_lower = RangePredictor.calibrate(examples, lower, grouping, shape, step)
  at_higher = RangePredictor.calibrate(examples, higher, grouping, shape, step)
  narrow = at_lower.predict(prediction, group, spread)
  wide = at_higher.predict(prediction, group, spread)
  proof every_cutoff_rises(at_lower, at_higher, examples, lower, higher, grouping, group)
  proof higher_cutoffs_widen(at_lower, at_higher, prediction, group, spread)
  wide.low <= narrow.low and narrow.high <= wide.high
}

// The scores that decide a group's cutoff on one side.
spec fn scores_on(side: Side, examples: [NumberExample], grouping: Grouping, group: Text) -> [F64] {
  examples.filter(e => is_peer(e.group, group, grouping)).map(e => e.spec_score(side))
}

// A looser range never looks tighter. Returns the audits of the same examples at both coverages.
pub fn higher_coverage_never_lowers_a_mean_size(
  examples: [NumberExample],
  lower: Coverage,
  higher: Coverage,
  grouping: Grouping,
  shape: Shape,
  later: [NumberExample],
  step: StepChoice = none,
) -> (Audit, Audit) {
  require lower <= higher
  claim if succeeds { is_no_looser(result.0.overall, result.1.overall) }
  claim if succeeds {
    every group, tally in result.0.groups {
      result.1.groups.has(group) and is_no_looser(tally, result.1.groups[group])
    }
  }

  at_lower = RangePredictor.calibrate(examples, lower, grouping, shape, step)
  at_higher = RangePredictor.calibrate(examples, higher, grouping, shape, step)
  tight = at_lower.audit(later)
  loose = at_higher.audit(later)
  prove every new in later { at_lower.judge(new).size <= at_higher.judge(new).size } by {
    every_cutoff_rises(at_lower, at_higher, examples, lower, higher, grouping, new.group)
    higher_cutoffs_raise_a_size(at_lower, at_higher, new)
  }

  proof every_mean_rises(
    tight,
    loose,
    later.map(e => at_lower.judge(e)),
    later.map(e => at_higher.judge(e)),
  )
  (tight, loose)
}

// This is false if either mean size is NaN.
spec fn is_no_looser(first: Tally, second: Tally) -> Bool {
  small = first.mean_size() else return second.mean_size() is none
  second.mean_size() is some(large) and small <= large
}

pub fn higher_coverage_never_removes_a_label(
  examples: [LabelExample],
  lower: Coverage,
  higher: Coverage,
  grouping: Grouping,
  weights: [F64],
  group: Text,
) -> Bool {
  require lower <= higher
  claim if succeeds { result }

  at_lower = LabelPredictor.calibrate(examples, lower, grouping)
  at_higher = LabelPredictor.calibrate(examples, higher, grouping)
  spec scores = examples.filter(e => is_peer(e.group, group, grouping)).map(e => -e.true_weight())
  proof cutoff_rises(
    at_lower.cutoff(group),
    at_higher.cutoff(group),
    scores,
    lower,
    higher,
    :symmetric,
  )

  fewer = at_lower.predict(weights, group)
  more = at_higher.predict(weights, group)
  fewer.all(label => more.has(label))
}

// With n examples, even the largest score only promises a coverage of n / (n + 1).
spec fn are_too_few(count: Int, coverage: Coverage, shape: Shape) -> Bool {
  not reaches(count, count, coverage, shape)
}

pub fn too_few_examples_give_an_unbounded_range(
  examples: [NumberExample],
  coverage: Coverage,
  grouping: Grouping,
  prediction: F64,
  group: Text,
  shape: Shape = :symmetric,
  spread: F64? = none,
  step: StepChoice = none,
) -> Range {
  spec count = examples.count(e => is_peer(e.group, group, grouping))
  claim if succeeds and are_too_few(count, coverage, shape) {
    result.low == -F64.infinity() and result.high == F64.infinity()
  }

  predictor = RangePredictor.calibrate(examples, coverage, grouping, shape, step)
  range = predictor.predict(prediction, group, spread)
  prove every side: Side {
    if shape.has(side) and are_too_few(count, coverage, shape) {
      predictor.cutoff_on(side, group).score == F64.infinity()
    }
  }

  proof infinite_cutoffs_rule_nothing_out(predictor, prediction, group, spread)
  range
}

pub fn too_few_examples_give_every_label(
  examples: [LabelExample],
  coverage: Coverage,
  grouping: Grouping,
  weights: [F64],
  group: Text,
) -> List<Int> {
  spec count = examples.count(e => is_peer(e.group, group, grouping))
  claim if succeeds and are_too_few(count, coverage, :symmetric) {
    every label in 0..weights.size { result.has(label) }
  }

  LabelPredictor.calibrate(examples, coverage, grouping).predict(weights, group)
}

// Says whether `part` of `count` examples and one new one is at least the coverage. One of two
// separate ends may only leave out half as many.
spec fn reaches(part: Int, count: Int, coverage: Coverage, shape: Shape) -> Bool {
  if shape == :separate_ends {
    2 * part * full_units >= (count + 1) * (full_units + coverage.units)
  } else {
    part * full_units >= (count + 1) * coverage.units
  }
}

// This is why the coverage holds. If a new example is drawn like the others, it's as likely to take
// any place in their order, and at most 1 - coverage of those places are this far back. It's for
// ranges with no step, since a rounded one may cover an outlier too.
pub fn only_an_outlier_misses_its_range(
  examples: [NumberExample],
  coverage: Coverage,
  grouping: Grouping,
  prediction: F64,
  outcome: F64,
  group: Text,
  shape: Shape = :symmetric,
  spread: F64? = none,
) -> Bool {
  require outcome.is_finite()
  spec new = NumberExample { prediction, outcome, group, spread }
  claim if succeeds {
    result != any side: Side {
      shape.has(side)
        and is_out_of_reach(new, scores_on(side, examples, grouping, group), side, coverage, shape)
    }
  }

  predictor = RangePredictor.calibrate(examples, coverage, grouping, shape)
  range = predictor.predict(prediction, group, spread)
  prove every side: Side {
    if shape.has(side) {
      is_within(new, side, predictor.cutoff_on(side, group).score)
        != is_out_of_reach(new, scores_on(side, examples, grouping, group), side, coverage, shape)
    }
  } by {
    side_decides(
      new,
      side,
      predictor.cutoff_on(side, group),
      scores_on(side, examples, grouping, group),
      coverage,
      shape,
    )
  }

  proof sides_make_the_range(predictor, new)
  range.has(outcome)
}

// Says whether this score, at the example's own spread, would reach its outcome on one side.
spec fn is_within(new: NumberExample, side: Side, score: F64) -> Bool {
  side.allows(new.prediction, margin_for(score, new.spread), new.outcome)
}

// Says whether so many of the scores wouldn't that the coverage is reached without this example.
spec fn is_out_of_reach(
  new: NumberExample,
  scores: [F64],
  side: Side,
  coverage: Coverage,
  shape: Shape,
) -> Bool {
  reaches(scores.count(score => not is_within(new, side, score)), scores.size, coverage, shape)
}

pub fn only_an_outlier_misses_its_set(
  examples: [LabelExample],
  coverage: Coverage,
  grouping: Grouping,
  weights: [F64],
  label: Int,
  group: Text,
) -> Bool {
  require 0 <= label < weights.size
  spec scores = examples.filter(e => is_peer(e.group, group, grouping)).map(e => -e.true_weight())
  spec smaller = scores.count(score => not (-weights[label] <= score))
  claim if succeeds {
    result != reaches(smaller, scores.size, coverage, :symmetric)
  }

  predictor = LabelPredictor.calibrate(examples, coverage, grouping)
  labels = predictor.predict(weights, group)
  prove every score in scores { not score.is_nan() }
  proof cutoff_decides(
    predictor.cutoff(group),
    scores,
    coverage,
    :symmetric,
    score => -weights[label] <= score,
  )
  labels.has(label)
}

// A range is of no use if it's wider than it has to be. Take any margin that's narrower than the
// cutoff: too few outcomes were closer than that to their predictions. This goes by plain
// errors, so it doesn't depend on how an error is rounded. It's for examples with no spreads.
pub fn no_narrower_margin_would_do(
  examples: [NumberExample],
  coverage: Coverage,
  grouping: Grouping,
  margin: F64,
  group: Text,
  shape: Shape = :symmetric,
  step: StepChoice = none,
) -> RangePredictor {
  require examples.all(e => e.spread is none)
  spec peers = examples.filter(e => is_peer(e.group, group, grouping))
  claim if succeeds {
    every side: Side {
      if shape.has(side) and margin < result.cutoff_on(side, group).score {
        not reaches(
          peers.count(e => e.spec_plain_error(side) < margin),
          peers.size,
          coverage,
          shape,
        )
      }
    }
  }

  predictor = RangePredictor.calibrate(examples, coverage, grouping, shape, step)
  prove every side: Side {
    if shape.has(side) and margin < predictor.cutoff_on(side, group).score {
      not reaches(peers.count(e => e.spec_plain_error(side) < margin), peers.size, coverage, shape)
    }
  } by {
    too_few_are_closer(peers, side, predictor.cutoff_on(side, group), margin, coverage, shape)
  }

  predictor
}

// Other groups' examples can be added, removed or changed, and this group is told the same.
pub fn other_groups_never_change_a_range(
  before: [NumberExample],
  after: [NumberExample],
  coverage: Coverage,
  prediction: F64,
  group: Text,
  shape: Shape = :symmetric,
  spread: F64? = none,
  step: StepChoice = none,
) -> Bool {
  spec own = before.filter(e => e.group == group)
  spec is_unchanged = identical(own, after.filter(e => e.group == group))
  claim if succeeds and is_unchanged { result }

  first = RangePredictor.calibrate(before, coverage, :per_group, shape, step)
  second = RangePredictor.calibrate(after, coverage, :per_group, shape, step)
  is_same = first.predict(prediction, group, spread) == second.predict(prediction, group, spread)
  prove every side: Side {
    if is_unchanged and shape.has(side) {
      first.cutoff_on(side, group).score == second.cutoff_on(side, group).score
    }
  } by {
    cutoff_is_unique(
      first.cutoff_on(side, group),
      second.cutoff_on(side, group),
      own.map(e => e.spec_score(side)),
      coverage,
      shape,
    )
  }

  prove if is_unchanged { is_same } by {
    higher_cutoffs_widen(first, second, prediction, group, spread)
    higher_cutoffs_widen(second, first, prediction, group, spread)
  }

  is_same
}

pub fn other_groups_never_change_a_set(
  before: [LabelExample],
  after: [LabelExample],
  coverage: Coverage,
  weights: [F64],
  label: Int,
  group: Text,
) -> Bool {
  spec own = before.filter(e => e.group == group)
  spec is_unchanged = identical(own, after.filter(e => e.group == group))
  claim if succeeds and is_unchanged { result }

  first = LabelPredictor.calibrate(before, coverage, :per_group)
  second = LabelPredictor.calibrate(after, coverage, :per_group)
  spec scores = own.map(e => -e.true_weight())
  prove if is_unchanged { first.cutoff(group).score == second.cutoff(group).score } by {
    cutoff_is_unique(first.cutoff(group), second.cutoff(group), scores, coverage, :symmetric)
  }

  first.predict(weights, group).has(label) == second.predict(weights, group).has(label)
}

// This is the promise of coverage. Leave each of a group's examples out in turn, calibrate on all
// the rest, and count how many are in their sets. If any of them is as likely as another to be the
// new one, the share that's counted is its chance of being covered.
pub fn enough_left_out_labels_are_covered(
  examples: [LabelExample],
  coverage: Coverage,
  grouping: Grouping,
  group: Text,
) -> Int {
  spec peers = examples.filter(e => is_peer(e.group, group, grouping))
  claim if succeeds { result * full_units >= peers.size * coverage.units }
  claim if succeeds { result <= peers.size }

  _ = LabelPredictor.calibrate(examples, coverage, grouping)  // This refuses any bad example.
  spec scores = peers.map(e => -e.true_weight())
  prove every score in scores { not score.is_nan() }
  proof enough_are_not_outliers(scores, coverage, :symmetric)

  var covered = 0
  for at, new in examples {
    invariant covered <= examples[..at].count(e => is_peer(e.group, group, grouping))
    invariant covered >= examples[..at].count(
      e => is_peer(e.group, group, grouping)
        and not is_outlier(-e.true_weight(), scores, coverage, :symmetric)
    )

    if grouping == :per_group and new.group != group { continue }
    predictor = LabelPredictor.calibrate(examples[..at] + examples[at + 1..], coverage, grouping)
    proof is_within_cutoff_of_others(
      examples,
      at,
      e => is_peer(e.group, group, grouping),
      e => -e.true_weight(),
      predictor.cutoff(group),
      coverage,
      :symmetric,
    )
    if predictor.predict(new.weights, group).has(new.label) { covered += 1 }
  }

  covered
}

// The same promise for ranges, in every shape and with any spreads or step.
pub fn enough_left_out_outcomes_are_covered(
  examples: [NumberExample],
  coverage: Coverage,
  grouping: Grouping,
  group: Text,
  shape: Shape = :symmetric,
  step: StepChoice = none,
) -> Int {
  spec peers = examples.filter(e => is_peer(e.group, group, grouping))
  claim if succeeds { result * full_units >= peers.size * coverage.units }
  claim if succeeds { result <= peers.size }

  (count, below, above) =
    few_left_out_outcomes_miss(examples, coverage, grouping, group, shape, step)
  count - below - above
}

// Returns how many of a group's examples were left out, and how many of those fell below and above
// their ranges. With separate ends, neither side takes more than half of the misses allowed.
pub fn few_left_out_outcomes_miss(
  examples: [NumberExample],
  coverage: Coverage,
  grouping: Grouping,
  group: Text,
  shape: Shape,
  step: StepChoice = none,
) -> (Size, Size, Size) {
  spec peers = examples.filter(e => is_peer(e.group, group, grouping))
  spec allowed = peers.size * (full_units - coverage.units)
  claim if succeeds {
    result.0 == peers.size and (result.1 + result.2) * full_units <= allowed
  }

  claim if succeeds and shape == :separate_ends {
    2 * result.1 * full_units <= allowed and 2 * result.2 * full_units <= allowed
  }

  // This refuses any bad example.
  _ = RangePredictor.calibrate(examples, coverage, grouping, shape)
  proof few_are_outliers(examples, :lower, coverage, grouping, group, shape)
  proof few_are_outliers(examples, :upper, coverage, grouping, group, shape)
  proof few_are_outliers(examples, :both, coverage, grouping, group, shape)

  var count = 0, below = 0, above = 0
  for at, new in examples {
    invariant count == examples[..at].count(e => is_peer(e.group, group, grouping))
    invariant if shape == :symmetric {
      below + above
        <= outliers_among(examples[..at], examples, :both, coverage, grouping, group, shape)
    } else {
      below <= outliers_among(examples[..at], examples, :lower, coverage, grouping, group, shape)
        and above
          <= outliers_among(examples[..at], examples, :upper, coverage, grouping, group, shape)
    }

    invariant (shape != :upper_bound or below == 0) and (shape != :lower_bound or above == 0)

    if grouping == :per_group and new.group != group { continue }
    count += 1
    (is_below, is_above) = left_out_miss(examples, at, coverage, grouping, group, shape, step)
    if is_below { below += 1 }
    if is_above { above += 1 }
  }

  (count, below, above)
}

// Returns the ranges that the same call gets with no step and with this one.
pub fn a_step_moves_each_end_to_the_next_multiple(
  examples: [NumberExample],
  coverage: Coverage,
  grouping: Grouping,
  prediction: F64,
  group: Text,
  shape: Shape,
  spread: F64?,
  step: Step,
) -> (Range, Range) {
  claim if succeeds { is_rounded(result.0, result.1, Multiples.new(step)) }

  // This is the harm: asking for round numbers never costs an outcome that was covered.
  claim if succeeds {
    every outcome: F64 {
      if result.0.has(outcome) { result.1.has(outcome) }
    }
  }

  plain = RangePredictor.calibrate(examples, coverage, grouping, shape)
  stepped = RangePredictor.calibrate(examples, coverage, grouping, shape, step)
  before = plain.predict(prediction, group, spread)
  after = stepped.predict(prediction, group, spread)
  proof same_scores_give_same_cutoffs(plain, stepped, examples, coverage, grouping, group)
  proof higher_cutoffs_widen(plain, stepped, prediction, group, spread)
  proof higher_cutoffs_widen(stepped, plain, prediction, group, spread)
  proof rounding_is_outward(
    before,
    stepped.unrounded_range(prediction, group, spread),
    Multiples.new(step),
  )
  (before, after)
}

// Each end is a multiple, and no other lies between it and the plain one. So a plain end that's a
// multiple stays where it is, as an infinite one does.
spec fn is_rounded(plain: Range, rounded: Range, multiples: Multiples) -> Bool {
  multiples.has(rounded.low)
    and multiples.has(rounded.high)
    and rounded.low <= plain.low
    and plain.high <= rounded.high
    and rounded.low.is_finite() == plain.low.is_finite()
    and rounded.high.is_finite() == plain.high.is_finite()
    and not identical(rounded.low, -0.0)
    and not identical(rounded.high, -0.0)
    and every other: F64 {
      if multiples.has(other) {
        not (rounded.low < other <= plain.low) and not (plain.high <= other < rounded.high)
      }
    }
}

pub fn a_step_never_changes_a_cutoff(
  examples: [NumberExample],
  coverage: Coverage,
  grouping: Grouping,
  group: Text,
  shape: Shape,
  step: Step,
) -> Bool {
  claim if succeeds { result }

  plain = RangePredictor.calibrate(examples, coverage, grouping, shape)
  stepped = RangePredictor.calibrate(examples, coverage, grouping, shape, step)
  proof same_scores_give_same_cutoffs(plain, stepped, examples, coverage, grouping, group)
  plain.lower_cutoff(group) == stepped.lower_cutoff(group)
    and plain.upper_cutoff(group) == stepped.upper_cutoff(group)
}

// A range that was scaled by a spread on one call and not on the other would be in the wrong units.
pub fn a_forgotten_spread_never_gets_a_range(
  examples: [NumberExample],
  coverage: Coverage,
  grouping: Grouping,
  prediction: F64,
  group: Text,
  shape: Shape,
  spread: F64?,
  step: StepChoice = none,
) -> Range {
  claim if succeeds {
    every e in examples { (e.spread is none) == (spread is none) }
  }

  RangePredictor.calibrate(examples, coverage, grouping, shape, step)
    .predict(prediction, group, spread)
}

pub fn a_forgotten_spread_never_gets_an_audit(
  examples: [NumberExample],
  coverage: Coverage,
  grouping: Grouping,
  shape: Shape,
  later: [NumberExample],
  step: StepChoice = none,
) -> Audit {
  spec all = examples + later
  claim if succeeds {
    all.all(e => e.spread is none) or all.all(e => e.spread is not none)
  }

  RangePredictor.calibrate(examples, coverage, grouping, shape, step).audit(later)
}

// Says whether a number is accepted, but too large for the prover to follow its rounding.
fn is_huge(number: F64) -> Bool { number.is_finite() and number.abs() > 1e59 }

// The laws above only speak of calls that return, so a new `require` or `panic` would leave them
// true. These say that each call gives an answer or a failure.
pub fn ranges_never_panic(
  examples: [NumberExample],
  coverage: Coverage,
  grouping: Grouping,
  later: [NumberExample],
  prediction: F64,
  group: Text,
  shape: Shape = :symmetric,
  spread: F64? = none,
  step: StepChoice = none,
) {
  require not examples.any(e => is_huge(e.prediction) or is_huge(e.outcome))
  require examples.all(e => e.spread is none), step is not some(none)
  claim never panics

  predictor = RangePredictor.calibrate(examples, coverage, grouping, shape, step)
  _ = predictor.predict(prediction, group, spread)
  _ = predictor.audit(later)
}

// Only calibration checks its own rounding, so this holds for any numbers and any spreads.
pub fn a_range_predictor_never_panics(
  predictor: RangePredictor,
  later: [NumberExample],
  prediction: F64,
  group: Text,
  spread: F64?,
) {
  claim never panics

  _ = predictor.predict(prediction, group, spread)
  _ = predictor.audit(later)
}

pub fn sets_never_panic(
  examples: [LabelExample],
  coverage: Coverage,
  grouping: Grouping,
  later: [LabelExample],
  weights: [F64],
  group: Text,
) {
  claim never panics

  predictor = LabelPredictor.calibrate(examples, coverage, grouping)
  _ = predictor.predict(weights, group)
  _ = predictor.audit(later)
}

pub fn cutoffs_never_panic(scores: [F64], coverage: Coverage) {
  claim never panics

  _ = cutoff_of(scores, coverage)
}
