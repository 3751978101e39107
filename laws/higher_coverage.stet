// Higher coverage never shrinks a range, removes a label or lowers the mean size of ranges.

part of proved

pub fn higher_coverage_never_shrinks_a_range(
  examples: [NumberExample],
  lower: Coverage,
  higher: Coverage,
  grouping: Grouping,
  prediction: F64,
  group: Text,
  shape: Shape = :symmetric,
  spread: F64? = none,
  step: StepChoice = none,
) -> Bool {
  require lower <= higher
  claim if succeeds { result }

  at_lower = RangePredictor.calibrate(examples, lower, grouping, shape, step)
  at_higher = RangePredictor.calibrate(examples, higher, grouping, shape, step)
  narrow = at_lower.predict(prediction, group, spread)
  wide = at_higher.predict(prediction, group, spread)
  proof every_cutoff_rises(at_lower, at_higher, examples, lower, higher, grouping, group)
  proof higher_cutoffs_widen(at_lower, at_higher, prediction, group, spread)
  wide.low <= narrow.low and narrow.high <= wide.high
}

pub fn higher_coverage_never_removes_a_label(
  examples: [LabelExample],
  lower: Coverage,
  higher: Coverage,
  grouping: Grouping,
  weights: [F64],
  group: Text,
) -> Bool {
  require lower <= higher
  claim if succeeds { result }

  at_lower = LabelPredictor.calibrate(examples, lower, grouping)
  at_higher = LabelPredictor.calibrate(examples, higher, grouping)
  spec scores = examples.filter(e => is_peer(e.group, group, grouping)).map(e => -e.true_weight())
  proof cutoff_rises(
    at_lower.cutoff(group),
    at_higher.cutoff(group),
    scores,
    lower,
    higher,
    :symmetric,
  )

  fewer = at_lower.predict(weights, group)
  more = at_higher.predict(weights, group)
  fewer.all(label => more.has(label))
}

// A looser range never looks tighter. Returns the audits of the same examples at both coverages.
pub fn higher_coverage_never_lowers_a_mean_size(
  examples: [NumberExample],
  lower: Coverage,
  higher: Coverage,
  grouping: Grouping,
  shape: Shape,
  later: [NumberExample],
  step: StepChoice = none,
) -> (Audit, Audit) {
  require lower <= higher
  claim if succeeds { is_no_looser(result.0.overall, result.1.overall) }
  claim if succeeds {
    every group, tally in result.0.groups {
      result.1.groups.has(group) and is_no_looser(tally, result.1.groups[group])
    }
  }

  at_lower = RangePredictor.calibrate(examples, lower, grouping, shape, step)
  at_higher = RangePredictor.calibrate(examples, higher, grouping, shape, step)
  tight = at_lower.audit(later)
  loose = at_higher.audit(later)
  prove every new in later { at_lower.judge(new).size <= at_higher.judge(new).size } by {
    every_cutoff_rises(at_lower, at_higher, examples, lower, higher, grouping, new.group)
    higher_cutoffs_raise_a_size(at_lower, at_higher, new)
  }

  proof every_mean_rises(
    tight,
    loose,
    later.map(e => at_lower.judge(e)),
    later.map(e => at_higher.judge(e)),
  )
  (tight, loose)
}

// This is false if either mean size is NaN.
spec fn is_no_looser(first: Tally, second: Tally) -> Bool {
  small = first.mean_size() else return second.mean_size() is none
  second.mean_size() is some(large) and small <= large
}
