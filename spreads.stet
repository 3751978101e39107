// A spread is a user's guess at the size of one prediction's error. Errors are divided by it, and
// cutoffs are multiplied by it.

part of conformal

// Returns how far a range with this spread reaches, for a cutoff with this score.
internal fn margin_for(score: F64, spread: F64?) -> F64 {
  spec plain = if spread is some(factor) { score * factor } else { score }
  claim identical(result, plain)
    or (spread is not none and identical(result, plain.nextafter(F64.infinity())))

  if spread is some(factor) { multiply_up(score, factor) } else { score }
}

// The first example decides whether they should all have a spread.
fn starts_with_spread(examples: [NumberExample]) -> Bool {
  examples.size > 0 and examples[0].spread is not none
}

// A spread is absent, or positive and finite.
internal spec fn is_usable(spread: F64?) -> Bool {
  if spread is some(size) { size.is_finite() and size > 0.0 } else { true }
}

fn spread_fault(spread: F64?, needs_spread: Bool) -> Fault? {
  size = spread else return if needs_spread { :missing_spread } else { none }
  if size.is_nan() { return :not_a_number }
  if not (0.0 < size < F64.infinity()) { return :bad_spread }
  if needs_spread { none } else { :unexpected_spread }
}
