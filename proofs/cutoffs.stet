// What follows from a cutoff's rank, for any kind of score.

part of proved

// The same scores have only one cutoff.
proof fn cutoff_is_unique(
  first: Cutoff,
  second: Cutoff,
  scores: [F64],
  coverage: Coverage,
  shape: Shape,
) {
  require is_shape_cutoff(first, scores, coverage, shape),
    is_shape_cutoff(second, scores, coverage, shape)
  claim first.score == second.score

  prove first.rank == second.rank
}

proof fn cutoff_rises(
  first: Cutoff,
  second: Cutoff,
  scores: [F64],
  lower: Coverage,
  higher: Coverage,
  shape: Shape,
) {
  require lower <= higher
  require is_shape_cutoff(first, scores, lower, shape),
    is_shape_cutoff(second, scores, higher, shape)
  claim first.score <= second.score

  prove first.rank <= second.rank
}

// Take a test that only gets easier as the score rises. The cutoff fails it just when enough of the
// scores do.
proof fn cutoff_decides(
  cutoff: Cutoff,
  scores: [F64],
  coverage: Coverage,
  shape: Shape,
  passes: fn(F64) -> Bool,
) {
  require is_shape_cutoff(cutoff, scores, coverage, shape), passes(F64.infinity())
  require every s in scores {
    if passes(cutoff.score) {
      passes(s) or s < cutoff.score
    } else {
      not (passes(s) and s <= cutoff.score)
    }
  }

  claim passes(cutoff.score)
    != reaches(scores.count(s => not passes(s)), scores.size, coverage, shape)
}
