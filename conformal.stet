// Wraps any model's outputs in ranges or label sets that are calibrated on its held-out errors.

pub module

// The claims are about calls that return, so every index and sum has to be proved safe too.
must only panic explicitly

import ./multiples { Multiples }
import ./rounding { divide_up, multiply_up }

part audit, coverage, cutoff, faults, groups, labels
part numbers, range_audit, range_predictor, ranges, scores, shapes, spreads, steps
part proofs/scores
