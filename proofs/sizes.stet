// The steps that lead from wider ranges to a larger mean size.

part of proved

proof fn higher_cutoffs_raise_a_size(
  first: RangePredictor,
  second: RangePredictor,
  new: NumberExample,
) {
  require new.is_valid(), first.shape() == second.shape()
  require identical(first.multiples, second.multiples)
  require every side: Side {
    if first.shape().has(side) {
      first.cutoff_on(side, new.group).score <= second.cutoff_on(side, new.group).score
    }
  }

  claim first.judge(new).size <= second.judge(new).size

  higher_cutoffs_widen(first, second, new.prediction, new.group, new.spread)
  wider_ranges_are_larger(
    first.range_for(new.prediction, new.group, new.spread),
    second.range_for(new.prediction, new.group, new.spread),
    new.prediction,
  )
}

proof fn wider_ranges_are_larger(narrow: Range, wide: Range, prediction: F64) {
  require wide.low <= narrow.low, narrow.high <= wide.high, prediction.is_finite()
  claim narrow.width() <= wide.width()
  claim narrow.high - prediction <= wide.high - prediction
  claim prediction - narrow.low <= prediction - wide.low

  differences_keep_order(narrow.high, narrow.low, wide.high, wide.low)
}

proof fn differences_keep_order(high: F64, low: F64, higher: F64, lower: F64) {
  require high <= higher, lower <= low
  claim (high - low).is_nan() or (higher - lower).is_nan() or high - low <= higher - lower

  if higher.is_finite() and low.is_finite() { prove high - low <= higher - low <= higher - lower }
}

proof fn sums_keep_order(total: F64, size: F64, larger_total: F64, larger_size: F64) {
  require F64.min_value() <= total <= larger_total, F64.min_value() <= size <= larger_size
  claim total + size <= larger_total + larger_size

  prove total + size <= larger_total + size <= larger_total + larger_size
}

proof fn dividing_keeps_order(small: F64, large: F64, count: Size) {
  require small <= large
  claim if count > 0 { small / F64(count) <= large / F64(count) }
}

// Says that two lists judge the same groups in the same order, and no size falls between them.
spec fn sizes_rise(first: [Verdict], second: [Verdict]) -> Bool {
  first.size == second.size and every i, verdict in first {
    verdict.group == second[i].group and verdict.size <= second[i].size
  }
}

proof fn totals_rise(first: [Verdict], second: [Verdict]) {
  require sizes_rise(first, second)
  claim F64.min_value() <= total_size_of(first) <= total_size_of(second)

  last = first.size - 1
  if last >= 0 {
    totals_rise(first[..last], second[..last])
    sums_keep_order(
      total_size_of(first[..last]),
      max(first[last].size, F64.min_value()),
      total_size_of(second[..last]),
      max(second[last].size, F64.min_value()),
    )
  }
}

proof fn sizes_rise_in_a_group(first: [Verdict], second: [Verdict], group: Text) {
  require sizes_rise(first, second)
  claim sizes_rise(first.filter(v => v.group == group), second.filter(v => v.group == group))

  last = first.size - 1
  if last >= 0 { sizes_rise_in_a_group(first[..last], second[..last], group) }
}

proof fn a_mean_rises(tight: Tally, loose: Tally, first: [Verdict], second: [Verdict]) {
  require is_tally(tight, first), is_tally(loose, second), sizes_rise(first, second)
  claim is_no_looser(tight, loose)

  totals_rise(first, second)
  dividing_keeps_order(tight.total_size, loose.total_size, tight.example_count)
}

proof fn every_mean_rises(tight: Audit, loose: Audit, first: [Verdict], second: [Verdict]) {
  require is_audit(tight, first), is_audit(loose, second), sizes_rise(first, second)
  claim is_no_looser(tight.overall, loose.overall)
  claim every group, tally in tight.groups {
    loose.groups.has(group) and is_no_looser(tally, loose.groups[group])
  } by {
    sizes_rise_in_a_group(first, second, group)
    prove loose.groups.has(group)
    a_mean_rises(
      tally,
      loose.groups[group],
      first.filter(v => v.group == group),
      second.filter(v => v.group == group),
    )
  }

  a_mean_rises(tight.overall, loose.overall, first, second)
}
