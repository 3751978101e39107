// Laws that span several calls. Each is a claim on a function that makes the calls as a user would.
// They're in laws/, with a file for each promise in README.md, and their lemmas are in proofs/.
// This file has the terms that they share.
//
// This isn't a `pub module`, so the package's users can't import it.
import ./conformal {
  Audit, Coverage, Grouping, LabelExample, LabelPredictor, NumberExample, Range, RangePredictor,
  Cutoff, Shape, Side, Step, StepChoice, Tally, Verdict, cutoff_of, is_audit, is_cutoff, is_peer,
  is_shape_cutoff, is_tally, is_usable, margin_for, total_size_of,
}
import ./multiples { Multiples }
import ./rounding { multiplying_up_keeps_order }

part laws/coverage, laws/too_few, laws/higher_coverage, laws/groups
part laws/outliers, laws/padding, laws/steps, laws/spreads, laws/panics
part proofs/cutoffs, proofs/left_out, proofs/sides, proofs/sizes, proofs/steps

// The number of units in a coverage of 1. The laws don't take this from the code that they judge.
const full_units = Coverage(1).units

// The scores that decide a group's cutoff on one side.
spec fn scores_on(side: Side, examples: [NumberExample], grouping: Grouping, group: Text) -> [F64] {
  examples.filter(e => is_peer(e.group, group, grouping)).map(e => e.spec_score(side))
}

// Says whether `part` of `count` examples and one new one is at least the coverage. One of two
// separate ends may only leave out half as many.
spec fn reaches(part: Int, count: Int, coverage: Coverage, shape: Shape) -> Bool {
  if shape == :separate_ends {
    2 * part * full_units >= (count + 1) * (full_units + coverage.units)
  } else {
    part * full_units >= (count + 1) * coverage.units
  }
}
