// What rounding to a step does to a range, and what it leaves alone.

part of proved

proof fn a_step_keeps_order(narrow: Range, wide: Range, multiples: Multiples?) {
  require wide.low <= narrow.low, narrow.high <= wide.high
  claim wide.rounded_to(multiples).low <= narrow.rounded_to(multiples).low
  claim narrow.rounded_to(multiples).high <= wide.rounded_to(multiples).high
}

proof fn a_step_only_widens(range: Range, multiples: Multiples?) {
  claim range.low.is_nan() or range.rounded_to(multiples).low <= range.low
  claim range.high.is_nan() or range.high <= range.rounded_to(multiples).high
}

// The two ranges may differ in the sign of a zero.
proof fn rounding_is_outward(plain: Range, same: Range, multiples: Multiples) {
  require plain.low == same.low, plain.high == same.high
  claim is_rounded(plain, same.rounded_to(multiples), multiples)
}

proof fn same_scores_give_same_cutoffs(
  first: RangePredictor,
  second: RangePredictor,
  examples: [NumberExample],
  coverage: Coverage,
  grouping: Grouping,
  group: Text,
) {
  spec shape = first.shape()

  require every side: Side {
    scores = scores_on(side, examples, grouping, group)
    if shape.has(side) {
      is_shape_cutoff(first.cutoff_on(side, group), scores, coverage, shape)
        and is_shape_cutoff(second.cutoff_on(side, group), scores, coverage, shape)
    }
  }

  claim every side: Side {
    if shape.has(side) {
      first.cutoff_on(side, group) == second.cutoff_on(side, group)
    }
  } by {
    cutoff_is_unique(
      first.cutoff_on(side, group),
      second.cutoff_on(side, group),
      scores_on(side, examples, grouping, group),
      coverage,
      shape,
    )
  }
}
