// Judges each later example by the range that it would have been given.

part of conformal

// Counts how often later outcomes were in their ranges. Don't use the calibration examples, which
// always look good. It fails as `calibrate` does, or if the spreads don't match the held-out ones.
pub fn RangePredictor.audit(self, examples: [NumberExample]) -> Audit fails BadExample {
  spec rule = @spread_rule.decided_by(examples)
  claim succeeds == examples.all(e => e.is_valid() and rule.allows(e.spread))
  claim if fails bad { is_first_bad(bad, examples.map(e => e.fault(rule))) }
  claim if succeeds { is_audit(result, examples.map(e => @judge(e))) }
  claim if succeeds { result.adds_up() }

  _ = check_number_examples(examples, @spread_rule)
  verdicts = examples.map(example => @judge(example))
  audit = Audit.of(verdicts)
  proof every_verdict_is_counted(audit, verdicts)
  audit
}

internal fn RangePredictor.judge(self, example: NumberExample) -> Verdict {
  claim result.group == example.group
  spec told = @range_for(example.prediction, example.group, example.spread)
  claim (result.landing == :covered) == (told.low <= example.outcome <= told.high)
  claim (result.landing == :below) == (example.outcome < told.low)
  claim result.landing != :not_in_set
  claim if example.is_valid() and told.is_unbounded() { result.size == F64.infinity() }
  claim identical(result.size, match @shape() {
    :symmetric | :separate_ends => told.width()
    :upper_bound => told.high - example.prediction
    :lower_bound => example.prediction - told.low
  })

  range = @range_for(example.prediction, example.group, example.spread)
  size = match @cutoffs {
    :symmetric(_) | :separate_ends(_, _) => range.width()
    :upper_bound(_) => range.high - example.prediction
    :lower_bound(_) => example.prediction - range.low
  }

  Verdict { group: example.group, landing: range.landing(example.outcome), size }
}

fn Range.landing(self, outcome: F64) -> Landing {
  if @has(outcome) { :covered } else if outcome < @low { :below } else { :above }
}
