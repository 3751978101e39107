// A spread is a user's guess at how far off one prediction may be. Errors are divided by it, and
// cutoffs are multiplied by it.

part of conformal

// Returns how far a range with this spread reaches, for a cutoff with this score.
internal fn margin_for(score: F64, spread: F64?) -> F64 {
  spec plain = if spread is some(factor) { score * factor } else { score }
  claim identical(result, plain)
    or (spread is not none and identical(result, plain.nextafter(F64.infinity())))

  if spread is some(factor) { multiply_up(score, factor) } else { score }
}
